// Which lines a connection reads, and how long they may be.
import server/scenarios { write_bytes }
import ./office { at, queue_line, short_trip }
import ./plan { max_groups }
import ./scene { expect_shown, replan, send, sign_in, start_over, with_queue, with_server }

with scenarios

test "a line may have extra spaces and tabs, but can't be empty or in small letters" {
  with_queue(() => {
    expect send("amina", "BEGIN\n  SHIFT\td +5  ") == "OK\nOK"
    expect write_bytes("amina", "\n", 1s).bytes() == "ERR syntax expected a command\n"
    expect send("amina", "COMMIT").starts_with("ERR incomplete")
    expect send("amina", "resume") == "ERR syntax expected a command"
    expect send("amina", "RESUME\nCOMMIT") == "OK\nOK 1"
  })
}

// A new request that lists things belongs here too.
test "the longest request of each kind that the plan's limits allow is answered" {
  name = "n".repeat(32)
  windows = " {at("05:00")}/9999-12-31T23:59".repeat(32)
  legs = " {name}:10080-10080".repeat(20)
  with_server(() => {
    sign_in("a")
    for line in [
      "BEGIN",
      "PATH {name} 10000000",
      "GROUP {name} 10000000 DEPART {at("06:00")} WINDOWS{windows} OUT{legs} STAY 10080-10080 BACK{legs}",
      "SLOW {name} 600 FROM {at("07:00")}",
      "REPLAN FROM {at("05:00")} SPREAD KEEP{" {name}".repeat(max_groups)}",
      "DECLARE {name} OCCUPANCY {name} {at("05:00")}/{at("06:00")}",
      "COMMIT",
    ] {
      expect send("a", line).starts_with("OK")
    }
  })
}

test "a line that's too long closes the connection" {
  with_server(() => {
    sign_in("a")
    ending = each("\n", "\r\n")
    expect write_bytes("a", "{"BEGIN".pad_end(2_097_152)}{ending}", 1s).bytes() == "OK\n"
    reply = write_bytes("a", "{"x".repeat(2_097_153)}{ending}", 1s)
    expect reply.bytes() == "ERR too-long\n"
    expect reply.is_closed()
  })
}

test "a KEEP of a million names is read, and one that's too long loses the transaction" {
  with_queue(() => {
    shift = "SHIFT a -5"
    sign_in("keeper")
    start_over([shift], "keeper")
    expect replan("05:00 KEEP{" a".repeat(1_000_000)}", "keeper") == "OK 0 WORST 0"
    expect send("keeper", "COMMIT") == "OK 1"

    sign_in("hoarder")
    start_over([shift], "hoarder")
    reply = write_bytes("hoarder", "REPLAN FROM {at("05:00")} KEEP{" a".repeat(1_100_000)}\n", 1s)
    expect reply.bytes() == "ERR too-long\n" and reply.is_closed()
    expect_shown("bilal", [queue_line("a", "05:55")])
  })
}

test "the limits on signing in and on a group's windows and legs are still the tighter ones" {
  with_server(() => {
    stranger = write_bytes("stranger", "{"AUTH token-of-amina-0123".pad_end(513)}\n", 1s)
    expect stranger.bytes() == "ERR too-long\n" and stranger.is_closed()

    sign_in("a")
    line = short_trip("a", 1)
    windows = "{at("05:00")}/{at("12:00")} ".repeat(1_000)
    expect send("a", line.replace("OUT", "{windows}OUT")) == "ERR full the limit is 32 windows"
    expect send("a", line + " p:1-1".repeat(5_000)) == "ERR full the limit is 40 legs"
  })
}
