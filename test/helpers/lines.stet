// Writes the parts of requests, as the server would. A time is in minutes from the start of 1970.
import time

pub fn at(minute: Int) -> Text {
  time.format(Moment.from_seconds(minute * 60)).first_bytes(16)
}

pub fn period(from: Int, until: Int) -> Text { "{at(from)}/{at(until)}" }

pub fn group_line(name: Str, size: Int, departure: Int, windows: Str, route: Str) -> Text {
  "GROUP {name} {size} DEPART {at(departure)} WINDOWS {windows} {route}"
}
