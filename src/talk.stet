// Handles one connection: it signs the steward in, and then answers each line.
import net
import tasks
import server/auth_throttle
import server/config
import server/listener
import server/rules
import server/saved_state
import ./draft { Draft }
import ./protocol
import ./session { Session }
import ./state { State, database }
import ./tokens { max_sign_in_size, token_in }

const sign_in_timeout = 30s
const max_line_size = 2 << 20  // enough for a KEEP of every group in the largest plan

pub const options: listener.Options = listener.Options {
  idle_timeout: 30m,
  request_read_timeout: 30s,
  shutdown_timeout: 10s,
}

pub fn handle_connection(edit connection: listener.Connection, stewards: config.Tokens) {
  // **Only a steward can read or change the plan.**
  claim before respond(_, _, steward) {
    any auth_throttle.verify_token_text(_, _, tokens) returned :valid(name) {
      name == steward and identical(tokens, stewards)
    }
  }

  claim never uses saved_state.Store except [respond]

  steward = sign_in(edit connection, stewards) else return connection.send("ERR denied\n")
  connection.send("OK {steward}\n")
  var session = Session()
  loop {
    connection.mark_idle()  // A shutdown doesn't wait for a connection that is between requests.
    line = connection.read_line(max_line_size)

    // allow(lost-edit): the plans in a session are snapshots, which are never saved.
    reply = respond(edit session, line, steward) catch e {
      Log.line("can't save a commit by {steward}: {e}")
      return connection.send(if e.had_no_effect() { "ERR unsaved\n" } else { "ERR unsure\n" })
    }

    connection.send("{reply}\n")
    connection.flush()  // The next request may already be here, and may be slow.
  }
}

// Returns the steward's name, if the first line is AUTH and their token.
fn sign_in(edit connection: listener.Connection, stewards: config.Tokens) -> Text? {
  connection.mark_idle()
  line = tasks.limit_waits(sign_in_timeout, () => connection.read_line(max_sign_in_size))
  token = try token_in(line)
  match auth_throttle.verify_token_text(connection.socket, token, stewards) {
    :valid(name) => name
    :invalid | :try_later => none
  }
}

fn respond(edit session: Session, line: [u8], steward: Str) -> Text {
  // **Only COMMIT saves anything,** and only the whole of a transaction that's open and complete.
  spec is_due = protocol.parse(line) returns :commit and (old session).may_commit()
  claim before commit(draft, _) {
    is_due and (old session).draft() is some(own) and identical(draft, own)
  }

  claim commit.calls.size == if is_due { 1 } else { 0 }

  // COMMIT is confirmed, and ends the transaction, just when it was saved.
  claim if succeeds and protocol.parse(line) returns :commit {
    if commit returned _ {
      result.starts_with("OK ") and session.draft() is none
    } else {
      result.starts_with("ERR ") and session.has_transaction_of(old session)
    }
  }

  // The session reads the plan that's committed, and no other.
  claim before Session.respond(_, _, plan, _) {
    any saved_state.Database<State>.state(_) returned state { identical(plan, state.plan) }
  }

  session.respond(line, database.state().plan, draft => commit(draft, steward))
}

// Returns once the changes are safely on disk.
fn commit(draft: Draft, steward: Str) {
  claim before State.commit(_, changes) { identical(changes, draft) }
  claim if succeeds {
    State.commit returned _ and saved_state.Database.change returned _
  }

  database.change(rules.no_caller(), (state, _) => state.commit(draft))
  Log.line("{steward} committed {draft.size()} changes")
}

pub fn send_goodbye(socket: net.Conn, reason: listener.EndReason) {
  match reason {
    :full => _ = Net.write(socket, "ERR busy\n")
    :too_long => _ = Net.write(socket, "ERR too-long\n")
    :draining | :idle | :stopped(_) | :closed | :aborted => {}
  }
}
