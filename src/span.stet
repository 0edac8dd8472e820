// The minutes from `from` up to, but not including, `until`.
pub data Span { from: Int, until: Int } where from < until

pub spec fn Span.has(self, minute: Int) -> Bool { @from <= minute < @until }

pub fn Span.meets(self, others: [Span]) -> Bool {
  claim result == any minute: Int {
    @has(minute) and others.count(other => other.has(minute)) > 0
  }

  met = others.first_where(other => @from < other.until and other.from < @until) else return false
  spec first = max(@from, met.from)
  prove @has(first) and others.count(other => other.has(first)) > 0
  true
}
