// Finds one group's nearest departure that fits. It works outward from the group's own, and skips
// each stretch that's ruled out, so it doesn't have to list all of the alternatives.
import ./alternatives { covers }
import ./load { Bookmark, Load }
import ./span { Span }

// A visit to a path, counted from the departure, on which the group may meet `limit` other people.
pub data Need { load: read Load, visit: Span, limit: Int, bookmark: Bookmark = none }

pub data Search { permitted: List<Span>, needs: List<Need> }

pub spec fn are_met(needs: [Need], departure: Int) -> Bool {
  every need in needs { need.load.is_clear(need.visit, need.limit, departure) }
}

pub spec fn Search.fits(self, departure: Int) -> Bool {
  covers(@permitted, departure) and are_met(@needs, departure)
}

// Whether `a` is nearer to `own` than `b` is, or is the earlier of the two on a tie.
pub spec fn is_better(a: Int, b: Int, own: Int) -> Bool {
  (a - own).abs() < (b - own).abs() or ((a - own).abs() == (b - own).abs() and a < b)
}

// Returns the departure that fits, isn't before `earliest` and is nearest to `own`, or the earlier
// of two.
pub fn Search.nearest(self, own: Int, earliest: Int) -> Int? {
  require earliest <= own
  claim if result is some(found) { found >= earliest and @fits(found) }
  claim every other: Int {
    if other >= earliest and @fits(other) {
      result is some(found) and not is_better(other, found, own)
    }
  }

  // Each direction has its own place in the loads, and its own needs that are hard to meet.
  var before = copy self, after = copy self
  var early = own - 1, late = own, has_early = true, has_late = true
  loop {
    invariant early < own <= late
    invariant every other: Int {
      before.fits(other) == @fits(other) and after.fits(other) == @fits(other)
    }

    invariant every other: Int {
      if @fits(other) {
        (has_early and other <= early) or (has_late and other >= late)
      }
    }

    if has_early and early >= earliest and (not has_late or own - early <= late - own) {
      next = before.skip_back(early)
      if next == early { return early }
      if next is some(departure) { early = departure } else { has_early = false }
    } else if has_late {
      next = after.skip_forward(late)
      if next == late { return late }
      if next is some(departure) { late = departure } else { has_late = false }
    } else {
      return none
    }
  }
}

pub fn Search.accepts(edit self, departure: Int) -> Bool {
  claim result == (old self).fits(departure)

  @skip_forward(departure) == departure
}

// Returns `start` if it fits, and otherwise the next departure that's worth trying.
fn Search.skip_forward(edit self, start: Int) -> Int? {
  claim every other: Int { @fits(other) == (old self).fits(other) }
  claim if result is some(next) { next > start or (next == start and @fits(start)) }
  claim every other: Int {
    if other >= start and @fits(other) { result is some(next) and next <= other }
  }

  if not @is_permitted(start) {
    return @permitted.filter(span => start < span.from).min_by(span => span.from)?.from
  }

  for i in 0..@needs.size {
    edit need = @needs[i]
    next = need.load.next_clear(need.visit, need.limit, start, edit need.bookmark)
    if next != start {
      @put_first(i)
      return next
    }
  }

  start
}

fn Search.skip_back(edit self, start: Int) -> Int? {
  claim every other: Int { @fits(other) == (old self).fits(other) }
  claim if result is some(next) { next < start or (next == start and @fits(start)) }
  claim every other: Int {
    if other <= start and @fits(other) { result is some(next) and next >= other }
  }

  if not @is_permitted(start) {
    earlier = @permitted.filter(span => span.until <= start)
    return (try earlier.max_by(span => span.until)).until - 1
  }

  for i in 0..@needs.size {
    edit need = @needs[i]
    next = need.load.previous_clear(need.visit, need.limit, start, edit need.bookmark)
    if next != start {
      @put_first(i)
      return next
    }
  }

  start
}

// The need that ruled out one departure is the likeliest to rule out the next.
fn Search.put_first(edit self, i: Int) {
  claim every other: Int { @fits(other) == (old self).fits(other) }

  @needs[..i + 1].rotate_right(1)
}

fn Search.is_permitted(self, departure: Int) -> Bool {
  @permitted.any(span => span.from <= departure < span.until)
}
