// Finds one group's nearest departure that fits. It works outward from the group's own, and skips
// each stretch that's ruled out, so it doesn't have to list all of the alternatives.
import ./load { Load }
import ./span { Span }

// A visit to a path, counted from the departure, on which the group may meet `limit` other people.
pub data Need { load: read Load, visit: Span, limit: Int }

pub data Search { permitted: List<Span>, needs: List<Need> }

// Returns the departure that fits, isn't before `earliest` and is nearest to `own`, or the earlier
// of two.
pub fn Search.nearest(self, own: Int, earliest: Int) -> Int? {
  require earliest <= own

  var early = own - 1, late = own, has_early = true, has_late = true
  loop {
    if has_early and early >= earliest and (not has_late or own - early <= late - own) {
      next = @skip_back(early)
      if next == early { return early }
      if next is some(departure) { early = departure } else { has_early = false }
    } else if has_late {
      next = @skip_forward(late)
      if next == late { return late }
      if next is some(departure) { late = departure } else { has_late = false }
    } else {
      return none
    }
  }
}

pub fn Search.accepts(self, departure: Int) -> Bool { @skip_forward(departure) == departure }

// Returns `start` if it fits, and otherwise the next departure that's worth trying.
fn Search.skip_forward(self, start: Int) -> Int? {
  if not @is_permitted(start) {
    return @permitted.filter(span => start < span.from).min_by(span => span.from)?.from
  }

  for need in @needs {
    next = need.load.next_clear(need.visit, need.limit, start)
    if next != start { return next }
  }

  start
}

fn Search.skip_back(self, start: Int) -> Int? {
  if not @is_permitted(start) {
    earlier = @permitted.filter(span => span.until <= start)
    return (try earlier.max_by(span => span.until)).until - 1
  }

  for need in @needs {
    next = need.load.previous_clear(need.visit, need.limit, start)
    if next != start { return next }
  }

  start
}

fn Search.is_permitted(self, departure: Int) -> Bool {
  @permitted.any(span => span.from <= departure < span.until)
}
