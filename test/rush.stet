// A hundred stewards rush for a bridge that has room for ten of their groups. Then the server is
// killed, and has to come back with just those ten.
import exec
import tasks
import ./driver { Client, expect_equal, start_server }

const journey = "DEPART 2027-05-16T06:00 WINDOWS 2027-05-16T05:00/2027-05-16T12:00 "
  + "OUT bridge:5-8 STAY 30-40 BACK bridge:5-8"

const refusal = "ERR crowded bridge 2027-05-16T06:00/2027-05-16T06:08 PEAK 2750 CAPACITY 2500"

fn group_line(i: Int) -> Text { "GROUP g{i.zero_pad(2)} 250 {journey}" }

fn main() {
  first_server = start_server()
  var planner = Client()
  planner.run(["BEGIN", "PATH bridge 2500"])
  expect_equal(planner.ask("COMMIT"), "OK 1")

  replies = tasks.map_index(100, i => {
    var steward = Client()
    steward.run(["BEGIN", group_line(i)])
    steward.ask("COMMIT")
  })

  var admitted = List<Text>()
  for i, reply in replies {
    if reply == "OK 1" { admitted.push(group_line(i)) } else { expect_equal(reply, refusal) }
  }

  _ = exec.stop(first_server, :kill, 10s)
  second_server = start_server()
  var reader = Client()
  reader.run(["DECLARE all GROUPS"])
  expect_equal(reader.ask("FETCH all 100"), "{admitted.join("\n")}\nOK 10")
  if exec.stop(second_server, :term, 15s) is not :exited(0) {
    panic("the server didn't stop cleanly")
  }
}
