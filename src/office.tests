// Runs stewards' sessions against one State, with no server and no disk.
import ./session { Session }
import ./state { State }

pub type Office { pub state: State = State(), sessions: Map<Text, Session> = Map() }

pub fn Office.new() -> Office { Office {} }

pub fn Office.send(edit self, line: Str, steward: Str = "amina") -> Text {
  committed = copy @state.plan
  edit session = @sessions.get_or_insert(steward, Session())
  session.respond(line, committed, draft => @state.commit(draft))
}

// Sends lines that all have to be accepted.
pub fn Office.run(edit self, lines: [Str], steward: Str = "amina") {
  for line in lines { expect @send(line, steward).cut(' ').0 == "OK" }
}
