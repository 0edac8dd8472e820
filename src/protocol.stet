// Parses a line into a request. README.md lists the commands.
import ./refusal { Refusal }
import ./units { Capacity, Name }

pub type Request = set_path(Name, Capacity) | show_path(Name)

pub fn parse(line: [u8]) -> Request {
  text = line.utf8() else fail Refusal.syntax("text in UTF-8")
  match text.words().list() {
    ["PATH", name, capacity] => :set_path(parse_name(name), parse_capacity(capacity))
    ["SHOW", "PATH", name] => :show_path(parse_name(name))
    else => fail Refusal.syntax("a command")
  }
}

fn parse_name(word: Str) -> Name {
  Name.of(word) else fail Refusal.syntax("a name of 1 to 32 characters from a-z, 0-9 and -")
}

fn parse_capacity(word: Str) -> Capacity {
  Capacity.of(parse_number(word)) else fail Refusal.syntax("a capacity from 0 to 10000000")
}

fn parse_number(word: Str) -> Int { word.parse_digits(10) else fail Refusal.syntax("a number") }
