// A time on the stewards' wall clock, written as 2027-05-16T06:30. It has no zone, and every day
// has 24 hours, as in Mecca.
import time { Date, TimeOfDay }

const minutes_per_day = 24 * 60
const first_day = -719_528  // 0000-01-01
const last_day = 2_932_896  // 9999-12-31

// Counted from the start of 1970.
pub type Minute = Int where first_day * minutes_per_day <= it < (last_day + 1) * minutes_per_day

pub fn parse(text: Str) -> Minute? {
  (day, some(clock)) = text.cut('T') else return none
  if clock.size != "06:30".size { return none }
  date = try Date.parse(day)
  time_of_day = try TimeOfDay.parse(clock)
  date.day_number() * minutes_per_day + time_of_day.hour * 60 + time_of_day.minute
}

pub fn text(minute: Minute) -> Text {
  date = Date.from_day_number(minute.floor_div(minutes_per_day))
  of_day = minute.floor_mod(minutes_per_day)
  "{date}T{(of_day / 60).zero_pad(2)}:{(of_day % 60).zero_pad(2)}"
}

expect parse("1970-01-02T01:05") == 1505
expect parse("1969-12-31T23:59") == -1
expect parse("2027-02-29T06:30") is none
expect parse("2027-05-16T24:00") is none
expect parse("2027-05-16T06:30:00") is none
expect parse("2027-05-16") is none

test "a time is read back as it's written" (minute: Minute) { expect parse(text(minute)) == minute }
