// The minutes from `from` up to, but not including, `until`.
pub data Span { from: Int, until: Int } where from < until

pub fn Span.overlaps(self, other: Span) -> Bool { @from < other.until and other.from < @until }

pub spec fn Span.has(self, minute: Int) -> Bool { @from <= minute < @until }
