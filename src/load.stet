// The people on one path, as a running total. Adding a crowd or looking for room only reads the
// times concerned, whereas `crowding.totals` adds up every crowd again.
import ./crowding { Crowd, Jam, is_exact, people_at }
import ./span { Span }

pub type Load { totals: List<Crowd> }
  // The totals are in order, and leave no gap.
  claim @totals.first()?.span.from == Int.min_value()
  claim @totals.last()?.span.until == Int.max_value()
  claim every j, later in @totals {
    every i in 0..j {
      until = @totals[i].span.until
      if i + 1 == j { until == later.span.from } else { until < later.span.from }
    }
  }

// The position of the last total that a search found, less the minute that it looked for. On a busy
// path nearly every minute has a total of its own, so that says about where the next will be. It
// only affects the speed.
pub type Bookmark = Int?

pub spec fn Load.at(self, minute: Int) -> Int { people_at(@totals, minute) }

// Whether a visit, which is counted from the departure, meets at most `limit` people.
pub spec fn Load.is_clear(self, visit: Span, limit: Int, departure: Int) -> Bool {
  every minute: Int {
    if visit.has(minute - departure) { @at(minute) <= limit }
  }
}

pub fn Load.new() -> Load {
  claim every minute: Int { result.at(minute) == 0 }

  always = Span { from: Int.min_value(), until: Int.max_value() }
  Load { totals: [Crowd { span: always, people: 0 }] }
}

// Returns the position of the total that has the minute.
fn Load.find(self, minute: Int) -> Int {
  require minute < Int.max_value()
  claim 0 <= result < @totals.size and @totals[result].span.has(minute)

  @totals.partition_point(total => total.span.until <= minute)
}

// The same, but it reads few totals if the bookmark is close. A month's don't fit in the cache.
fn Load.find_near(self, minute: Int, edit mark: Bookmark) -> Int {
  require minute < Int.max_value()
  claim 0 <= result < @totals.size and @totals[result].span.has(minute)

  at = if mark is some(offset) { @find_from(minute + offset, minute) } else { @find(minute) }
  mark = at - minute
  at
}

// Looks outward from any position, in steps that double.
fn Load.find_from(self, guess: Int, minute: Int) -> Int {
  require minute < Int.max_value()
  claim 0 <= result < @totals.size and @totals[result].span.has(minute)

  last = @totals.size - 1
  var low = guess.clamp(0, last), high = low, step = 1
  while minute < @totals[low].span.from {
    (low, high) = (max(low - step, 0), low - 1)
    step *= 2
  }

  while @totals[high].span.until <= minute {
    (low, high) = (high + 1, min(high + step, last))
    step *= 2
  }

  low + @totals[low..high].partition_point(total => total.span.until <= minute)
}

// Makes a total begin at the minute, and returns its position.
fn Load.split_at(edit self, minute: Int) -> Int {
  claim 0 <= result < @totals.size and @totals[result].span.from == minute
  claim every i, total in old @totals {
    if total.span.from < minute { i < result and @totals[i].span.from == total.span.from }
  }

  claim every other: Int { @at(other) == (old self).at(other) }

  at = @find(minute)
  Crowd { span, people } = @totals[at]
  if span.from == minute { return at }
  @totals[at].span = Span { from: span.from, until: minute }
  @totals.insert(at + 1, Crowd { span: Span { from: minute, until: span.until }, people })
  at + 1
}

fn Load.add(edit self, crowd: Crowd) {
  claim every minute: Int {
    @at(minute) == (old self).at(minute) + if crowd.span.has(minute) { crowd.people } else { 0 }
  }

  first = @split_at(crowd.span.from)
  end = @split_at(crowd.span.until)
  spec split = @totals
  for i in first..end {
    invariant every minute: Int {
      is_done = crowd.span.from <= minute < split[i].span.from
      people_at(@totals, minute)
        == people_at(split, minute) + if is_done { crowd.people } else { 0 }
    }

    @totals[i].people += crowd.people
  }
}

pub fn Load.add_all(edit self, crowds: [Crowd]) {
  claim every minute: Int {
    @at(minute) == (old self).at(minute) + people_at(crowds, minute)
  }

  for crowd in crowds { @add(crowd) }
}

pub fn Load.jams(self, limit: Int) -> List<Jam> {
  claim result.is_empty() == every minute: Int { @at(minute) <= limit }

  crowding.jams(@totals, limit)
}

// Returns the first departure from `start` on at which the visit is clear.
pub fn Load.next_clear(self, visit: Span, limit: Int, start: Int, edit mark: Bookmark) -> Int {
  claim result > start or (result == start and @is_clear(visit, limit, start))
  claim every skipped in start..result { not @is_clear(visit, limit, skipped) }

  var departure = start
  first = @find_near(start + visit.from, edit mark)
  for i in first..@totals.size {
    invariant departure >= start
    invariant every minute: Int {
      if i > first and departure + visit.from <= minute < @totals[i - 1].span.until {
        @at(minute) <= limit
      }
    }

    total = @totals[i]
    if total.span.from >= departure + visit.until { break }
    proof total_decides(self, i, visit, limit)
    if total.people > limit { departure = total.span.until - visit.from }
  }

  departure
}

// The same, but going back from `start`.
pub fn Load.previous_clear(self, visit: Span, limit: Int, start: Int, edit mark: Bookmark) -> Int {
  claim result < start or (result == start and @is_clear(visit, limit, start))
  claim every skipped in result + 1..=start { not @is_clear(visit, limit, skipped) }

  var departure = start
  end = @find_near(start + visit.until - 1, edit mark) + 1
  for i in reverse 0..end {
    invariant departure <= start
    invariant every minute: Int {
      if i < end and @totals[i].span.from <= minute < departure + visit.until {
        @at(minute) <= limit
      }
    }

    total = @totals[i]
    if total.span.until <= departure + visit.from { break }
    proof total_decides(self, i, visit, limit)
    if total.people > limit { departure = total.span.from - visit.until }
  }

  departure
}

// A total is the whole load during its span, so if it's too large, no visit that meets it is clear.
proof fn total_decides(load: Load, i: Int, visit: Span, limit: Int) {
  require 0 <= i < load.totals.size

  spec total = load.totals[i]
  claim is_exact(total, load.totals)
  claim every departure in total.span.from - visit.until + 1..total.span.until - visit.from {
    total.people <= limit or not load.is_clear(visit, limit, departure)
  }

  prove every departure in total.span.from - visit.until + 1..total.span.until - visit.from {
    total.people <= limit or not load.is_clear(visit, limit, departure)
  } by {
    met = max(total.span.from, departure + visit.from)
    prove visit.has(met - departure) and load.at(met) == total.people
  }
}
