// Starts the built server, and talks to it over real sockets.
import exec
import net
import settings
import streams

const token: Literal = "token-of-amina-0123"

fn port() -> net.Port { settings.port("PORT") else panic("PORT isn't set") }

pub fn start_server() -> exec.Child {
  program = Env.get("PROGRAM") else panic("PROGRAM isn't set")
  command = exec.any_program(program, ["--listen", "127.0.0.1:{port()}"])
  options = exec.Start {
    output: :pipe,
    error: :inherit,
    settings: [exec.EnvVar { name: "STEWARDS", value: "amina:{token}" }],
  }

  :started(server) = exec.start(command, options) else panic("the server didn't start")
  if Exec.stream(server, :output)?.next() is none { panic("the server didn't start") }
  server
}

pub fn expect_equal(found: Str, expected: Str) {
  if found != expected { panic("expected `{expected}`, but got `{found}`") }
}

pub type Client { socket: net.Conn, lines: streams.LineReader }

pub fn Client.new() -> Client {
  var client = Client {
    socket: net.connect("127.0.0.1", port()),
    lines: streams.LineReader.new(8_192),
  }

  expect_equal(client.ask("AUTH {token}"), "OK amina")
  client
}

// Returns the whole reply to one request.
pub fn Client.ask(edit self, request: Str) -> Text {
  @socket.add("{request}\n")
  @reply()
}

// Sends requests that all have to be accepted, without waiting for each reply.
pub fn Client.run(edit self, requests: [Text]) {
  for batch in requests.chunks(500) {
    @socket.add("{batch.join("\n")}\n")
    for _ in batch { expect_equal(@reply(), "OK") }
  }
}

fn Client.reply(edit self) -> Text {
  var reply = ""
  while @socket.next_line(edit @lines) {
    line = @lines.line().utf8_lossy()
    reply.add(line)
    if line.starts_with("OK") or line.starts_with("ERR") { return reply }
    reply.add("\n")
  }

  panic("the server closed the connection")
}
