// These tests run the real main on a simulated network, disk and clock.
import server/scenarios { power_loss, start, wait, write_bytes }

with scenarios

fn with_server(scenario: fn()) {
  scenarios.run(
    main,
    settings: [
      "--listen",
      "127.0.0.1:8090",
      "STEWARDS=amina:token-of-amina-0123,bilal:token-of-bilal-0123",
    ],
    scenario,
  )
}

// Sends lines on the named connection, which stays open. Returns the replies, if there were any.
fn send(connection: Str, lines: Str) -> Text {
  write_bytes(connection, "{lines}\n", 10s).bytes().utf8_lossy().trim_end()
}

fn sign_in(connection: Str, steward: Str = "amina") {
  expect send(connection, "AUTH token-of-{steward}-0123") == "OK {steward}"
}

test "a commit survives a power failure, and an open transaction doesn't" {
  with_server(() => {
    sign_in("before")
    expect send("before", "BEGIN\nPATH bridge 500\nCOMMIT") == "OK\nOK\nOK 1"
    expect send("before", "BEGIN\nPATH tunnel 500") == "OK\nOK"

    power_loss()
    start([])
    sign_in("after", "bilal")
    expect send("after", "SHOW PATH bridge") == "OK PATH bridge 500"
    expect send("after", "SHOW PATH tunnel") == "ERR missing path tunnel"
  })
}

test "without a steward's token, the connection is closed and nothing is run" {
  with_server(() => {
    first_line = each("AUTH token-of-nobody-012", "AUTH", "", "SHOW PATH bridge")
    reply = write_bytes("stranger", "{first_line}\nBEGIN\nPATH bridge 500\nCOMMIT\n", 1s)
    expect reply.bytes() == "ERR denied\n"
    expect reply.is_closed()

    sign_in("a")
    expect send("a", "SHOW PATH bridge") == "ERR missing path bridge"
  })
}

test "a stranger can't keep a connection open, but a steward has time to think" {
  with_server(() => {
    sign_in("a")
    expect not write_bytes("stranger", "", 1s).is_closed()
    wait(1m)
    expect write_bytes("stranger", "", 1s).is_closed()
    expect send("a", "BEGIN") == "OK"
  })
}

test "a line that's too long closes the connection" {
  with_server(() => {
    sign_in("a")
    reply = write_bytes("a", "{"x".repeat(9_000)}\n", 1s)
    expect reply.bytes() == "ERR too-long\n"
    expect reply.is_closed()
  })
}
