// Replans a month that's too crowded for a quarter of its groups, while another steward works.
import exec
import ./helpers/driver { Client, expect_equal, start_server }
import ./helpers/month { expect_stuck, group_count, paths, replan }

fn group_line(i: Int) -> Text {
  month.nth_group(i, 20 + 37 * i % 231, List.filled_by(20, leg => "p{(i + leg) % 20}:5-6"))
}

fn main() {
  server = start_server()
  var client = Client()
  client.run(["BEGIN"] + paths(11_000) + List.filled_by(group_count, group_line))
  expect_equal(client.ask("COMMIT"), "OK 50020")

  client.run(["BEGIN"] + paths(10_700))
  expect_stuck(replan(edit client, "SPREAD"), first: 37_852, last: 38_092, more: 11_788)
  client.run(["BEGIN"] + paths(10_700))
  expect_equal(replan(edit client, ""), "OK 405 WORST 654")

  client.run(["BEGIN"] + paths(9_000))
  expect_stuck(replan(edit client, ""), first: 3_059, last: 4_206, more: 9_444)

  client.run(["BEGIN"])
  expect_equal(client.ask("SLOW p0 10 FROM {month.start()}"), "OK 50000")
  expect_stuck(replan(edit client, ""), first: 337, last: 1_672, more: 14_319)

  client.run(["BEGIN"])
  everyone = List.filled_by(group_count, month.name).join(" ")
  expect_equal(replan(edit client, "KEEP {everyone}"), "OK 0 WORST 0")
  _ = exec.stop(server, :term, 15s)
}
