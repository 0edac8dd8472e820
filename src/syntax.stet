// How names, numbers, times and groups are written in the protocol.
import ./crowding { Jam }
import ./group { Group, Window, is_permitted, max_windows }
import ./minute { Minute }
import ./refusal { Refusal }
import ./route { Minutes, Place, Route, Stage, max_stage_minutes, max_stages }
import ./span { Span }
import ./units { Capacity, GroupSize, Name, max_people }

pub fn parse_name(word: Str) -> Name {
  Name.of(word) else fail Refusal.syntax("a name of 1 to 32 characters from a-z, 0-9 and -")
}

pub fn parse_number(word: Str) -> Int { word.parse_digits(10) else fail Refusal.syntax("a number") }

pub fn parse_capacity(word: Str) -> Capacity {
  Capacity.of(parse_number(word)) else fail Refusal.syntax("a capacity from 0 to {max_people}")
}

pub fn parse_time(word: Str) -> Minute {
  minute.parse(word) else fail Refusal.syntax("a time such as 2027-05-16T06:30")
}

pub fn parse_shift(word: Str) -> Int {
  word.to_int() else fail Refusal.syntax("a number of minutes such as +15 or -15")
}

pub fn span_text(span: Span) -> Text { "{minute.text(span.from)}/{minute.text(span.until)}" }

pub fn jam_text(path: Str, jam: Jam, capacity: Int) -> Text {
  "{path} {span_text(jam.span)} PEAK {jam.peak} CAPACITY {capacity}"
}

// ## Groups

const group_form = "size DEPART time WINDOWS window... OUT leg... STAY range BACK leg..."

pub fn parse_group(words: [Str]) -> Group {
  [size_word, "DEPART", departure_word, "WINDOWS", ..] = words else fail Refusal.syntax(group_form)
  size =
    GroupSize.of(parse_number(size_word)) else fail Refusal.syntax("a size from 1 to {max_people}")
  departure = parse_time(departure_word)
  (window_words, route_words) = cut_at("OUT", words[4..])
  if window_words.size > max_windows { fail Refusal.full(max_windows, "windows") }
  windows = window_words.map(parse_window)
  route = parse_route(route_words)
  if not is_permitted(departure, windows, route) { fail Refusal.window }
  Group { size, departure, windows, route: Frozen.of(route) }
}

// Returns the words before the keyword and those after it. Both parts have to have some.
fn cut_at(keyword: Str, words: [Str]) -> ([Str], [Str]) {
  at = words.find(keyword) else fail Refusal.syntax(group_form)
  if at == 0 or at == words.size - 1 { fail Refusal.syntax(group_form) }
  (words[..at], words[at + 1..])
}

pub fn parse_window(word: Str) -> Window {
  (first, some(second)) = word.cut('/') else fail Refusal.syntax("a window such as time/time")
  opens = parse_time(first)
  closes = parse_time(second)
  if closes <= opens { fail Refusal.syntax("a window that closes after it opens") }
  Window { opens, closes }
}

fn parse_route(words: [Str]) -> Route {
  (out, rest) = cut_at("STAY", words)
  ([stay], back) = cut_at("BACK", rest) else fail Refusal.syntax(group_form)
  stages = out.map(word => parse_leg(word, path => :out(path)))
    + [parse_stage(:stay, stay)]
    + back.map(word => parse_leg(word, path => :back(path)))
  if stages.size > max_stages { fail Refusal.full(max_stages - 1, "legs") }
  Route { stages }
}

fn parse_leg(word: Str, place: fn(Name) -> Place) -> Stage {
  (path, some(range)) = word.cut(':') else fail Refusal.syntax("a leg such as bridge:5-8")
  parse_stage(place(parse_name(path)), range)
}

fn parse_stage(take place: Place, range: Str) -> Stage {
  (low, some(high)) = range.cut('-') else fail Refusal.syntax("a range of minutes such as 5-8")
  fastest = parse_minutes(low)
  slowest = parse_minutes(high)
  if slowest < fastest { fail Refusal.syntax("a range with its smaller number first") }
  if place is not :stay and fastest == 0 { fail Refusal.syntax("a leg of at least 1 minute") }
  Stage { place, fastest, slowest }
}

fn parse_minutes(word: Str) -> Minutes {
  Minutes.of(parse_number(word)) else fail Refusal.syntax("at most {max_stage_minutes} minutes")
}

// Returns the group as `parse_group` reads it.
pub fn group_text(group: Group) -> Text {
  windows = group.windows.map(each => "{minute.text(each.opens)}/{minute.text(each.closes)}")
  stages = group.route.stages.map(stage_text)
  "{group.size} DEPART {minute.text(group.departure)} WINDOWS {windows.join(" ")} OUT {stages.join(" ")}"
}

fn stage_text(stage: Stage) -> Text {
  range = "{stage.fastest}-{stage.slowest}"
  match stage.place {
    :out(path) | :back(path) => "{path}:{range}"
    :stay => "STAY {range} BACK"
  }
}
