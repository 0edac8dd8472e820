// The people on one path, as a running total. Adding a crowd or looking for room only reads the
// times concerned, whereas `crowding.totals` adds up every crowd again.
import ./crowding { Crowd, Jam }
import ./span { Span }

// The totals are in order, and each begins where the last one ends.
pub type Load { totals: List<Crowd> }

pub fn Load.new() -> Load {
  always = Span { from: Int.min_value(), until: Int.max_value() }
  Load { totals: [Crowd { span: always, people: 0 }] }
}

// Returns the position of the total that has the minute.
fn Load.find(self, minute: Int) -> Int {
  @totals.partition_point(total => total.span.until <= minute)
}

// Makes a total begin at the minute, and returns its position.
fn Load.split_at(edit self, minute: Int) -> Int {
  at = @find(minute)
  Crowd { span, people } = @totals[at]
  if span.from == minute { return at }
  @totals[at].span = Span { from: span.from, until: minute }
  @totals.insert(at + 1, Crowd { span: Span { from: minute, until: span.until }, people })
  at + 1
}

pub fn Load.add(edit self, crowd: Crowd) {
  first = @split_at(crowd.span.from)
  end = @split_at(crowd.span.until)
  for i in first..end { @totals[i].people += crowd.people }
}

pub fn Load.jams(self, limit: Int) -> List<Jam> { crowding.jams(@totals, limit) }

// Returns the first departure from `start` on at which the visit meets at most `limit` people.
// A visit is counted from the departure.
pub fn Load.next_clear(self, visit: Span, limit: Int, start: Int) -> Int {
  var departure = start
  for i in @find(start + visit.from)..@totals.size {
    total = @totals[i]
    if total.span.from >= departure + visit.until { break }
    if total.people > limit { departure = total.span.until - visit.from }
  }

  departure
}

// The same, but going back from `start`.
pub fn Load.previous_clear(self, visit: Span, limit: Int, start: Int) -> Int {
  var departure = start
  for i in reverse 0..@find(start + visit.until - 1) + 1 {
    total = @totals[i]
    if total.span.until <= departure + visit.from { break }
    if total.people > limit { departure = total.span.from - visit.until }
  }

  departure
}
