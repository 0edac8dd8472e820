// Replans crowded months in which each group has a route and a pace of its own, so that no search
// can learn from another. The answers are those of the first, plain search.
import exec
import random
import ../test/helpers/driver { Client, expect_equal, start_server }
import ../test/helpers/month { expect_stuck, group_count, paths, replan }

fn group_line(i: Int, edit rng: random.Rng) -> Text {
  var legs = List<Text>()
  for path in 0..20 {
    fastest = 2 + rng.below(3)
    legs.push("p{path}:{fastest}-{fastest + rng.below(3)}")
  }

  rng.shuffle(edit legs)
  month.nth_group(i, 20 + rng.below(231), legs)
}

fn replan_drawn(edit client: Client, seed: u64, capacity: Int, terms: Str) -> Text {
  var rng = random.new(seed)
  client.run(["BEGIN"] + paths(10_000_000))
  client.run(List.filled_by(group_count, i => group_line(i, edit rng)))
  expect_equal(client.ask("COMMIT"), "OK 50020")
  client.run(["BEGIN"] + paths(capacity))
  replan(edit client, terms)
}

fn main() {
  server = start_server()
  var client = Client()
  expect_stuck(replan_drawn(edit client, 1, 8_500, ""), 10_294, 11_770, more: 9_708)
  expect_stuck(replan_drawn(edit client, 2, 10_000, "SPREAD"), 40_698, 40_859, more: 8_167)
  expect_stuck(replan_drawn(edit client, 3, 5_000, ""), 1_527, 2_495, more: 25_256)
  _ = exec.stop(server, :term, 15s)
}
