// planner --listen HOST:PORT [--data DIR]
//
// Plans when groups of pilgrims leave their camps. README.md describes the protocol.
import cli
import net
import system
import tasks
import server/config
import server/listener
import server/saved_state
import ./state { database }
import ./talk
import ./tokens

// The only way to the plan is the one that talk.stet has claims about. `attend` is the store's
// upkeep.
claim never uses saved_state.Store except [
  talk.commit,
  saved_state.Database.state,
  saved_state.Database.open_in,
  saved_state.Database.attend,
]

claim never uses saved_state.Database.state except [
  talk.respond,
  saved_state.Database.open_in,
  saved_state.Database.attend,
]

claim never uses talk.commit except [talk.respond]
claim never uses talk.respond except [talk.handle_connection]

data Options is cli.Cli {
  listen: net.Address,  // where stewards connect
  data: cli.File?,      // the folder that holds the plan (data by default)
}

// One commit may replace every group. The largest has a row of 2 KB, and 4 KB of index keys.
const max_change_bytes = 1 << 30

fn run_listener(address: net.Address, stewards: config.Tokens) {
  has_listened = listener.serve(
    address.host,
    address.port,
    talk.options,
    port => Console.line("listening on {address.line_with_port(port)}"),
    connection => talk.handle_connection(edit connection, stewards),
    talk.send_goodbye,
  )
  if not has_listened { tasks.quit(1) }
}

// The exit code is 2 for a bad setting, 3 if the data is in use, 4 if it's damaged, and 1 for any
// other failure.
fn main() {
  system.private_file_modes()
  options = cli.read<Options>("planner")
  stewards = tokens.from_env()
  folder: Path = options.data?.path() else "data"
  with saved_state.Store = database.open_in(folder, saved_state.Options { max_change_bytes }) {
    database.upkeep().run(() => run_listener(options.listen, stewards))
  }
}
