// Replans three crowded months in which each group has a route and a pace of its own, so that no
// search can learn from another. Each replan has two minutes, and mustn't hold up another steward.
// The expected answers were recorded from the server, so they only show that it hasn't changed.
import exec
import random
import ../test/helpers/driver { Client, expect_equal, start_server }
import ../test/helpers/month {
  ask_beside_another_steward, expect_stuck, group_count, paths, replan_line,
}

fn drawn_group(i: Int, edit rng: random.Rng) -> Text {
  var legs = List<Text>()
  for path in 0..20 {
    fastest = 2 + rng.below(3)
    legs.push("p{path}:{fastest}-{fastest + rng.below(3)}")
  }

  rng.shuffle(edit legs)
  month.nth_group(i, 20 + rng.below(231), legs)
}

// Commits a new month, and returns the reply to a replan with its paths narrowed to the capacity.
fn replan_drawn(edit client: Client, seed: u64, capacity: Int, terms: Str) -> Text {
  var rng = random.new(seed)
  client.run(["BEGIN"] + paths(10_000_000))
  client.run(List.filled_by(group_count, i => drawn_group(i, edit rng)))
  expect_equal(client.ask("COMMIT"), "OK 50020")
  client.run(["BEGIN"] + paths(capacity))
  reply = ask_beside_another_steward(edit client, replan_line(terms), limit: 2m)
  client.run(["ROLLBACK"])
  reply
}

fn main() {
  server = start_server()
  var client = Client()
  expect_stuck(replan_drawn(edit client, 1, 8_500, ""), 10_294, 11_770, more: 9_708)
  expect_stuck(replan_drawn(edit client, 2, 10_000, "SPREAD"), 40_698, 40_859, more: 8_167)
  expect_stuck(replan_drawn(edit client, 3, 5_000, ""), 1_527, 2_495, more: 25_256)
  _ = exec.stop(server, :term, 15s)
}
