// A hundred stewards rush for a bridge that has room for ten of their groups. Then the server is
// killed, and has to come back with just those ten.
import exec
import tasks
import ./helpers/driver { Client, expect_equal, start_server }
import ./helpers/lines { group_line, period }

// Every group wants to leave at 06:00.
fn rushing_group(i: Int) -> Text {
  group_line(
    "g{i.zero_pad(2)}",
    250,
    360,
    period(300, 720),
    "OUT bridge:5-8 STAY 30-40 BACK bridge:5-8",
  )
}

fn main() {
  first_server = start_server()
  var planner = Client()
  planner.run(["BEGIN", "PATH bridge 2500"])
  expect_equal(planner.ask("COMMIT"), "OK 1")

  replies = tasks.map_index(100, i => {
    var steward = Client()
    steward.run(["BEGIN", rushing_group(i)])
    steward.ask("COMMIT")
  })

  refusal = "ERR crowded bridge {period(360, 368)} PEAK 2750 CAPACITY 2500"
  var admitted = List<Text>()
  for i, reply in replies {
    if reply == "OK 1" { admitted.push(rushing_group(i)) } else { expect_equal(reply, refusal) }
  }

  _ = exec.stop(first_server, :kill, 10s)
  second_server = start_server()
  var reader = Client()
  reader.run(["DECLARE all GROUPS"])
  expect_equal(reader.ask("FETCH all 100"), "{admitted.join("\n")}\nOK 10")
  if exec.stop(second_server, :term, 15s) is not :exited(0) {
    panic("the server didn't stop cleanly")
  }
}
