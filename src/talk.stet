// Handles one connection: it signs the steward in, and then answers each line.
import net
import tasks
import server/auth_throttle
import server/config
import server/listener
import server/rules
import ./draft { Draft }
import ./session { Session }
import ./state { database }

const max_sign_in_size = 512
const sign_in_timeout = 30s
const max_line_size = 8_192

pub const options: listener.Options = listener.Options {
  idle_timeout: 30m,
  request_read_timeout: 30s,
  shutdown_timeout: 10s,
}

pub fn handle_connection(edit connection: listener.Connection, stewards: config.Tokens) {
  steward = sign_in(edit connection, stewards) else return connection.send("ERR denied\n")
  connection.send("OK {steward}\n")
  var session = Session()
  loop {
    connection.mark_idle()  // A shutdown doesn't wait for a connection that is between requests.
    line = connection.read_line(max_line_size)

    // allow(lost-edit): the plans in a session are snapshots, which are never saved.
    reply = session.respond(line, database.state().plan, draft => commit(draft, steward)) catch e {
      Log.line("can't save a commit by {steward}: {e}")
      return connection.send(if e.had_no_effect() { "ERR unsaved\n" } else { "ERR unsure\n" })
    }

    connection.send("{reply}\n")
  }
}

// Returns the steward's name, if the first line is AUTH and their token.
fn sign_in(edit connection: listener.Connection, stewards: config.Tokens) -> Text? {
  connection.mark_idle()
  line = tasks.limit_waits(sign_in_timeout, () => connection.read_line(max_sign_in_size))
  ["AUTH", token] = (try line.utf8()).words().list() else return none
  match auth_throttle.verify_token_text(connection.socket, token, stewards) {
    :valid(name) => name
    :invalid | :try_later => none
  }
}

// Returns once the changes are safely on disk.
fn commit(draft: Draft, steward: Str) {
  database.change(rules.no_caller(), (state, _) => state.commit(draft))
  Log.line("{steward} committed {draft.size()} changes")
}

pub fn send_goodbye(socket: net.Conn, reason: listener.EndReason) {
  match reason {
    :full => _ = Net.write(socket, "ERR busy\n")
    :too_long => _ = Net.write(socket, "ERR too-long\n")
    :draining | :idle | :stopped(_) | :closed | :aborted => {}
  }
}
