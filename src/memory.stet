// What a session remembers of one path or group. It's none until the session has had to do with it.
import ./draft { Basis, Change, Sight }

pub type Memory<T> =
  | known(Basis<T>)
  | warned(conflict_number: Int)  // It was in that conflict, and hasn't been looked at since.

// Returns the row that a change is taken to be made from, which is `otherwise` if there's no
// memory.
pub fn basis_of<T: Equal + Copy>(memory: Memory<T>?, otherwise: T?) -> Basis<T> {
  match memory {
    none => :row(otherwise)
    some(:known(basis)) => basis
    some(:warned(_)) => :stale
  }
}

// The sight dates from when the session had met `conflict_count` conflicts.
pub fn after_sight<T: Equal + Copy>(
  memory: Memory<T>?,
  sight: Sight<T>,
  conflict_count: Int,
) -> Memory<T> {
  if memory is some(:warned(number)) and (sight is :hidden(_) or conflict_count < number) {
    return :warned(number)
  }

  match sight {
    :look(row) => :known(:row(row))
    :hidden(basis) => :known(basis)
  }
}
