// Lets a claim speak of any row, whether it's a path or a group.
part of session

pub type RowName = path(Name) | group(Name)

type Value = path(Capacity) | group(Group)

spec fn Turn.is_show(self, row: RowName) -> Bool {
  match row {
    :path(name) => @asks(:query(:show_path(name)))
    :group(name) => @asks(:query(:show_group(name)))
  }
}

// Whether it's the row's PATH or GROUP line.
spec fn Turn.is_line_for(self, row: RowName) -> Bool {
  protocol.parse(@line) returns :change(change) and match change {
    :set_path(name, _) => row == :path(name)
    :set_group(name, _) => row == :group(name)
    else => false
  }
}

spec fn RowName.value_in(self, plan: Plan) -> Value? {
  match self {
    :path(name) => widened(plan.paths.row(name), it => :path(it))
    :group(name) => widened(plan.groups.row(name), it => :group(it))
  }
}

spec fn Session.memory_of(self, row: RowName) -> Memory<Value> {
  match row {
    :path(name) => widened_memory(@seen.paths.of(name), it => :path(it))
    :group(name) => widened_memory(@seen.groups.of(name), it => :group(it))
  }
}

// Returns the open transaction's change to the row.
spec fn Session.change_to(self, row: RowName) -> Change<Value>? {
  draft = try @draft()
  match row {
    :path(name) => widened_change(try draft.paths.by_name.get(name), it => :path(it))
    :group(name) => widened_change(try draft.groups.by_name.get(name), it => :group(it))
  }
}

// Each of these returns what it's given, with every row in it made a Value.

spec fn widened_memory<T: Copy>(memory: Memory<T>, widen: fn(T) -> Value) -> Memory<Value> {
  sight: Sight<Value>? = match memory.sight {
    none => none
    some(:clear(row)) => :clear(widened(row, widen))
    some(:hidden(basis)) => :hidden(widened_basis(basis, widen))
  }

  look: Look<Value> = match memory.look {
    :not_yet => :not_yet
    :saw(row) => :saw(widened(row, widen))
    :due(number) => :due(number)
  }

  Memory { sight, look }
}

spec fn widened_change<T: Copy>(change: Change<T>, widen: fn(T) -> Value) -> Change<Value> {
  Change {
    basis: widened_basis(change.basis, widen),
    now: widened(change.now, widen),
    via: change.via,
  }
}

spec fn widened_basis<T: Copy>(basis: Basis<T>, widen: fn(T) -> Value) -> Basis<Value> {
  if basis is :row(row) { :row(widened(row, widen)) } else { :stale }
}

spec fn widened<T: Copy>(row: T?, widen: fn(T) -> Value) -> Value? {
  if row is some(it) { widen(it) } else { none }
}
