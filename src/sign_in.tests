// Only a steward can read or change the plan.
import json
import server/scenarios { wait, write_bytes }
import ./main
import ./scene { send, sign_in, with_server }

with scenarios

test "without a steward's token, the connection is closed and nothing is run" {
  with_server(() => {
    first_line = each(
      "AUTH token-of-nobody-012",
      "AUTH token-of-amina-012",
      "AUTH token-of-amina-01234",
      "AUTH amina",
      "AUTH amina:token-of-amina-0123",
      "AUTH",
      "",
      "SHOW PATH bridge",
    )
    reply = write_bytes("stranger", "{first_line}\nBEGIN\nPATH bridge 500\nCOMMIT\n", 1s)
    expect reply.bytes() == "ERR denied\n"
    expect reply.is_closed()

    sign_in("a")
    expect send("a", "SHOW PATH bridge") == "ERR missing path bridge"
  })
}

test "a stranger can't keep a connection open, but a steward has time to think" {
  with_server(() => {
    sign_in("a")
    expect not write_bytes("stranger", "", 1s).is_closed()
    wait(1m)
    expect write_bytes("stranger", "", 1s).is_closed()
    expect send("a", "BEGIN") == "OK"
  })
}

// ## Tokens

// Runs the scenario once the server is either listening or has exited.
fn with_stewards(stewards: Str, scenario: fn(scenarios.HostProcess)) {
  scenarios.run(main.main, autostart: false, settings: ["STEWARDS={stewards}"], () => {
    server = scenarios.start_command("--listen 127.0.0.1:8090")
    _ = server.wait_for_exit(5s)
    scenario(server)
  })
}

fn expect_token_refused(server: scenarios.HostProcess) {
  expect server.exit_code() == 2
  expect server.stdout() == ""
  expect server.stderr()
    == "error: STEWARDS: the token of amina has to be 1 to 507 bytes of UTF-8, "
      + "with no spaces, tabs or line breaks\n"
}

test "the server doesn't start with a token that could never sign in" {
  token = each("a long random token", "a".repeat(508), "é".repeat(254), "a".repeat(20_000))
  with_stewards("amina:{token}", expect_token_refused)
}

test "the message about a malformed list of stewards doesn't give a token away" {
  stewards =
    each(`'{"secret": "amina"}'`, `{secret: amina}`, `{"secret": "amina",}`, "amina secret")
  with_stewards(stewards, server => {
    expect server.exit_code() == 2
    expect not server.stderr().contains("secret")
  })
}

test "a token with a quote stops the server, unless the stewards are given as JSON" {
  if each(true, false) {
    with_stewards(`amina:long"random-token-1`, server => { expect server.exit_code() == 2 })
  } else {
    with_stewards(`{"long\"random-token-1":"amina"}`, _ => {
      expect send("a", `AUTH long"random-token-1`) == "OK amina"
    })
  }
}

test "the longest token can sign in" {
  token = "a".repeat(507)
  ending = each("", "\r")
  with_stewards("amina:{token}", _ => { expect send("a", "AUTH {token}{ending}") == "OK amina" })
}

table Piece      | text: Str {
  letter         | "a"
  accented       | "é"
  colon          | ":"
  no_break_space | "\u{a0}"
  space          | " "
  tab            | "\t"
  line_end       | "\r"
}

test "whatever the token, its steward can sign in, or else the server says why it won't start" (
  pieces: [Piece?; 4],
  is_long: Bool,
  is_json: Bool,
) {
  var token = if is_long { "a".repeat(505) } else { "" }
  for piece in pieces { token.add(piece?.text else "") }
  stewards = if is_json {
    "\{\"token-of-bilal-0123\": \"bilal\", {json.encode(token)}: \"amina\"}"
  } else {
    "bilal:token-of-bilal-0123,amina:{token}"
  }

  with_stewards(stewards, server => {
    if 1 <= token.size <= 507
        and not pieces.any(piece => piece is some(:space | :tab | :line_end)) {
      expect send("a", "AUTH {token}") == "OK amina"
    } else {
      expect_token_refused(server)
    }
  })
}
