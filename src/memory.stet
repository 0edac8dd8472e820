// What a session remembers of one path or group, and how that changes.
import ./draft { Basis, Change, Sight, Via }

pub data Memory<T> {
  look: Look<T> = :not_yet,
  given: Basis<T>? = none,   // the row behind the last reply about it, even if that wasn't a look
  was_hidden: Bool = false,  // whether that reply only showed the steward's own change
}

pub type Look<T> =
  | not_yet
  | saw(T?)  // the row at the last look, with whatever the steward has committed since
  | due(conflict_number: Int)  // It was in that conflict, and hasn't been looked at since.

// Returns the row that a change is taken to be made from. A steward who has been given nothing is
// taken to know `otherwise`. Being shown their own SHIFT of a newer row doesn't excuse that.
pub fn Memory.basis<T: Equal + Copy>(self, otherwise: T?) -> Basis<T> {
  given = @given else :row(otherwise)
  match @look {
    :not_yet => if @was_hidden and given != :row(otherwise) { :stale } else { given }
    :saw(row) => if given == :row(row) { given } else { :stale }
    :due(_) => :stale
  }
}

// Returns what kind of line a PATH or GROUP line for this row would be.
pub fn Memory.line<T>(self) -> Via {
  if @look is :saw(_) { :line } else { :blind_line }
}

pub spec fn Memory.knows_same_as<T: Equal + Copy>(self, earlier: Memory<T>, otherwise: T?) -> Bool {
  @look == earlier.look
    and @was_hidden == earlier.was_hidden
    and (@given == earlier.given or (earlier.given is none and @given == :row(otherwise)))
}

// The sight dates from when the session had met `conflict_count` conflicts.
pub fn Memory.after_sight<T: Copy>(self, sight: Sight<T>, conflict_count: Int) -> Memory<T> {
  match sight {
    :look(_) if @look is :due(number) and conflict_count < number => self
    :look(row) => Memory { look: :saw(row), given: :row(row) }
    :hidden(basis) => Memory { look: @look, given: basis, was_hidden: true }
  }
}

// Committing a line is a look. Any other change only keeps the look that it was made from.
pub fn after_commit<T: Equal + Copy>(memory: Memory<T>?, own: Change<T>?) -> Memory<T>? {
  change = own else return memory
  given: Basis<T>? = if memory?.given is none { none } else { :row(change.now) }
  if change.has_line or (memory?.look is some(:saw(row)) and change.basis == :row(row)) {
    return Memory { look: :saw(change.now), given }
  }

  if memory is none { none } else { Memory { given } }
}
