// A month of 50,000 groups on 20 paths, for crowded_month.stet and slow/drawn_months.stet.
import tasks
import ./driver { Client, expect_equal }
import ./lines { at, group_line, period }

pub const group_count = 50_000
const first_minute = 30_173_760  // 2027-05-16T00:00

pub fn start() -> Text { at(first_minute) }

pub fn name(i: Int) -> Text { "g{i.zero_pad(5)}" }

pub fn paths(capacity: Int) -> List<Text> { List.filled_by(20, i => "PATH p{i} {capacity}") }

// The group comes back over the legs in reverse.
pub fn nth_group(i: Int, size: Int, legs: [Text]) -> Text {
  departure = first_minute + i * 42_900 / group_count
  route = "OUT {legs.join(" ")} STAY 30-40 BACK {legs.reversed().join(" ")}"
  group_line(name(i), size, departure, period(first_minute, first_minute + 43_200), route)
}

pub fn replan_line(terms: Str) -> Text { "REPLAN FROM {start()} {terms}" }

// Returns the reply to the request, while another steward shifts 20,000 groups without being held
// up. Both have to finish within the limit.
pub fn ask_beside_another_steward(edit client: Client, request: Str, limit: Duration) -> Text {
  began = Clock.monotonic()
  (reply, _) = tasks.all(() => client.ask(request), shift_groups_promptly)
  took = Clock.monotonic() - began
  if took > limit { panic("the request took {took}") }
  reply
}

fn shift_groups_promptly() {
  _ = tasks.sleep(20ms)
  var other = Client()
  other.run(["BEGIN"])
  for first in 0..20_000 by 100 {
    asked = Clock.monotonic()
    other.run(List.filled_by(100, i => "SHIFT {name(first + i)} 0"))
    if Clock.monotonic() - asked > 2s { panic("the other steward had to wait") }
  }
}

// The reply has to name 100 groups, from `first` to `last`.
pub fn expect_stuck(reply: Str, first: Int, last: Int, more: Int) {
  words = reply.words().list()
  expect_equal(
    "{words.first_items(4).join(" ")} ... {words.last_items(4).join(" ")}",
    "ERR stuck group {name(first)} ... group {name(last)} MORE {more}",
  )
}
