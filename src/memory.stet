// What a session remembers of one path or group, and how that changes.
import ./draft { Basis, Change, Sight }

pub data Memory<T> {
  look: Look<T> = :not_yet,
  given: Basis<T>? = none,  // the row behind the last reply about it, even if that wasn't a look
}

pub type Look<T> =
  | not_yet
  | saw(T?)  // the row at the last look, with whatever the steward has committed since
  | due(conflict_number: Int)  // It was in that conflict, and hasn't been looked at since.

// Returns the row that a change is taken to be made from. A steward who has been given nothing is
// taken to know `otherwise`.
pub fn Memory.basis<T: Equal + Copy>(self, otherwise: T?) -> Basis<T> {
  given = @given else :row(otherwise)
  match @look {
    :not_yet => given
    :saw(row) => if given == :row(row) { given } else { :stale }
    :due(_) => :stale
  }
}

// The sight dates from when the session had met `conflict_count` conflicts.
pub fn Memory.after_sight<T: Copy>(self, sight: Sight<T>, conflict_count: Int) -> Memory<T> {
  match sight {
    :look(_) if @look is :due(number) and conflict_count < number => self
    :look(row) => Memory { look: :saw(row), given: :row(row) }
    :hidden(basis) => Memory { look: @look, given: basis }
  }
}

// Committing a line is a look. Any other change only keeps the look that it was made from.
pub fn Memory.after_commit<T: Equal + Copy>(self, change: Change<T>) -> Memory<T> {
  has_looked = change.has_line or (@look is :saw(row) and change.basis == :row(row))
  Memory {
    look: if has_looked { :saw(change.now) } else { :not_yet },
    given: if @given is none { none } else { :row(change.now) },
  }
}
