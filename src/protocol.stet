// Parses a line into a request. README.md lists the commands.
import ./group { Group, Window }
import ./minute { Minute }
import ./refusal { Refusal }
import ./replan { ReplanTerms }
import ./route { ExtraMinutes, max_extra_minutes }
import ./slow { SlowTerms }
import ./syntax {
  parse_capacity, parse_group, parse_name, parse_number, parse_shift, parse_time, parse_window,
}
import ./units { Capacity, Name }

const max_fetch_count = 1_000

pub type FetchCount = Int where 1 <= it <= max_fetch_count

pub type Request = begin | change(Edit) | resume | commit | rollback | query(Query)

pub type Edit =
  | set_path(Name, Capacity)
  | drop_path(Name)
  | set_group(Name, Group)
  | drop_group(Name)
  | move(Name, Minute)
  | shift(Name, minutes: Int)
  | replan(ReplanTerms)
  | slow(SlowTerms)

pub type Query =
  | show_path(Name)
  | show_group(Name)
  | declare(Name, Subject)
  | fetch(Name, FetchCount)
  | close(Name)

// What a cursor lists.
pub type Subject =
  | paths
  | groups
  | occupancy(path: Name, Window)
  | bottlenecks
  | alternatives(group: Name)
  | changes

pub fn parse(line: [u8]) -> Request {
  text = line.utf8() else fail Refusal.syntax("text in UTF-8")
  words = text.words().list()
  match words {
    ["BEGIN"] => :begin
    ["RESUME"] => :resume
    ["COMMIT"] => :commit
    ["ROLLBACK"] => :rollback
    ["PATH", name, capacity] => :change(:set_path(parse_name(name), parse_capacity(capacity)))
    ["DROP", "PATH", name] => :change(:drop_path(parse_name(name)))
    ["SHOW", "PATH", name] => :query(:show_path(parse_name(name)))
    ["GROUP", name, ..] => :change(:set_group(parse_name(name), parse_group(words[2..])))
    ["DROP", "GROUP", name] => :change(:drop_group(parse_name(name)))
    ["MOVE", name, time] => :change(:move(parse_name(name), parse_time(time)))
    ["SHIFT", name, minutes] => :change(:shift(parse_name(name), parse_shift(minutes)))
    ["REPLAN", ..] => :change(:replan(parse_replan_terms(words[1..])))
    ["SLOW", ..] => :change(:slow(parse_slow_terms(words[1..])))
    ["SHOW", "GROUP", name] => :query(:show_group(parse_name(name)))
    ["DECLARE", name, ..] => :query(:declare(parse_name(name), parse_subject(words[2..])))
    ["FETCH", name, count] => :query(:fetch(parse_name(name), parse_fetch_count(count)))
    ["CLOSE", name] => :query(:close(parse_name(name)))
    else => fail Refusal.syntax("a command")
  }
}

fn parse_replan_terms(words: [Str]) -> ReplanTerms {
  form = "FROM time [SPREAD] [KEEP group...]"
  ["FROM", time, ..] = words else fail Refusal.syntax(form)
  earliest = parse_time(time)
  spreads = words[2..] is ["SPREAD", ..]
  rest = words[if spreads { 3 } else { 2 }..]
  match rest {
    [] => ReplanTerms { earliest, spreads, kept: [] }
    ["KEEP", _, ..] => ReplanTerms { earliest, spreads, kept: rest[1..].map(parse_name) }
    else => fail Refusal.syntax(form)
  }
}

fn parse_slow_terms(words: [Str]) -> SlowTerms {
  [name, number, "FROM", time] = words else fail Refusal.syntax("path minutes FROM time")
  path = parse_name(name)
  minutes = ExtraMinutes.of(parse_number(number))
    else fail Refusal.syntax("minutes from 1 to {max_extra_minutes}")
  SlowTerms { path, minutes, earliest: parse_time(time) }
}

fn parse_subject(words: [Str]) -> Subject {
  match words {
    ["PATHS"] => :paths
    ["GROUPS"] => :groups
    ["OCCUPANCY", path, period] => :occupancy(parse_name(path), parse_window(period))
    ["BOTTLENECKS"] => :bottlenecks
    ["ALTERNATIVES", group] => :alternatives(parse_name(group))
    ["CHANGES"] => :changes
    else => fail Refusal.syntax("what the cursor should list")
  }
}

fn parse_fetch_count(word: Str) -> FetchCount {
  FetchCount.of(parse_number(word)) else fail Refusal.syntax("a count from 1 to {max_fetch_count}")
}
