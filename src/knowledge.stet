// What a steward knows of one row, which is a path or a group, from a reply to a commit. A change
// that's made from an older row than the committed one could undo someone else's.
//
// 1. A reply about the row gives a Sight of the committed one.
// 2. The session's Memory of the row has the last Sight, and the last Look.
// 3. A request makes a Change, whose Basis is the committed row that this Memory vouches for.
// 4. The commit is a conflict unless the Change is up to date. Either way, the Memory is told.
//
// Throughout, a row that's none doesn't exist.

// The committed row that something was made from. It's stale if that was already out of date, and
// then no committed row matches it.
pub type Basis<T> = row(T?) | stale

// ## Replies

// The committed row behind a reply. The steward's own change, of any kind, hides it.
pub type Sight<T> = clear(T?) | hidden(Basis<T>)

pub fn sight_through<T: Equal + Copy>(own: Change<T>?, committed: T?) -> Sight<T> {
  change = own else return :clear(committed)
  :hidden(if change.basis == :row(committed) { change.basis } else { :stale })
}

pub fn Sight.basis<T: Copy>(self) -> Basis<T> {
  match self {
    :clear(row) => :row(row)
    :hidden(basis) => basis
  }
}

// ## Remembering

// These differ because some replies aren't looks, and committing a line is a look with no reply.
pub data Memory<T> { sight: Sight<T>? = none, look: Look<T> = :not_yet }

pub type Look<T> =
  | not_yet
  | saw(T?)  // the row at the last look, with whatever the steward has committed since
  | due(conflict_number: Int)  // It was in that conflict, and hasn't been looked at since.

// The sight dates from when the session had met `conflict_count` conflicts.
pub fn Memory.after_sight<T: Copy>(self, sight: Sight<T>, conflict_count: Int) -> Memory<T> {
  match sight {
    :clear(_) if @look is :due(number) and conflict_count < number => self
    :clear(row) => Memory { sight, look: :saw(row) }
    :hidden(_) => Memory { sight, look: @look }
  }
}

pub spec fn Memory.knows_same_as<T: Equal + Copy>(self, earlier: Memory<T>, otherwise: T?) -> Bool {
  @look == earlier.look
    and (@sight == earlier.sight or (earlier.sight is none and @sight == :clear(otherwise)))
}

// Returns the row that a change is taken to be made from. A steward who has had no sight of it is
// taken to know `otherwise`. Being shown their own SHIFT of a newer row doesn't excuse that.
pub fn Memory.basis<T: Equal + Copy>(self, otherwise: T?) -> Basis<T> {
  given = @sight?.basis() else :row(otherwise)
  match @look {
    :not_yet => if @sight is some(:hidden(_)) and given != :row(otherwise) { :stale } else { given }
    :saw(row) => if given == :row(row) { given } else { :stale }
    :due(_) => :stale
  }
}

// Returns the change that a PATH or GROUP line makes.
pub fn Memory.change_by_line<T: Equal + Copy>(self, take now: T, otherwise: T?) -> Change<T> {
  Change { basis: @basis(otherwise), now, via: if @look is :saw(_) { :line } else { :blind_line } }
}

// ## Changing

// What one request does to a row, or all of a transaction's requests together.
pub data Change<T> { basis: Basis<T>, now: T?, via: Via = :other }

// Whether a PATH or GROUP line went into a change. It's blind if any such line had no look before
// it.
pub type Via = other | line | blind_line

// Whether this is the `earlier` change, if there was one, and then `next`. Its basis is the
// committed row at the first change, until the steward makes one with any other row in mind. Then
// it's stale for good.
pub spec fn Change.combines<T: Equal + Copy>(
  self,
  earlier: Change<T>?,
  next: Change<T>,
  committed: T?,
) -> Bool {
  basis = earlier?.basis else :row(committed)
  via = earlier?.via else :other
  @now == next.now
    and @basis == (if next.basis == basis { basis } else { :stale })
    and (@via is :other) == (via is :other and next.via is :other)
    and (@via is :blind_line) == (via is :blind_line or next.via is :blind_line)
}

pub fn Change.add<T: Equal + Copy>(edit self, take next: Change<T>) {
  if next.basis != @basis { @basis = :stale }
  if @via is :other or next.via is :blind_line { @via = next.via }
  @now = take next.now
}

// ## Committing

// A blind line may only add a row, or leave one as it is.
pub spec fn Change.is_up_to_date<T: Equal + Copy>(self, committed: T?) -> Bool {
  @basis == :row(committed) and (@via is not :blind_line or committed is none or @now == committed)
}

pub spec fn Change.as_stale<T: Copy>(self) -> Change<T> { Change { ..self, basis: :stale } }

// Committing a line is a look. Any other change only keeps the look that it was made from.
pub fn after_commit<T: Equal + Copy>(memory: Memory<T>?, own: Change<T>?) -> Memory<T>? {
  change = own else return memory
  sight: Sight<T>? = if memory?.sight is none { none } else { :clear(change.now) }
  if change.via is not :other or (memory?.look is some(:saw(row)) and change.basis == :row(row)) {
    return Memory { sight, look: :saw(change.now) }
  }

  if memory is none { none } else { Memory { sight } }
}
