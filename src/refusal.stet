// Why a request was refused.

pub type Refusal =
  | syntax(expected: Text)
  | missing(kind: Text, name: Text)
  | full(limit: Int, things: Text)

// Returns the reply: ERR, a word for programs, and then the details.
pub fn Refusal.reply(self) -> Text {
  match self {
    :syntax(expected) => "ERR syntax expected {expected}"
    :missing(kind, name) => "ERR missing {kind} {name}"
    :full(limit, things) => "ERR full the limit is {limit} {things}"
  }
}
