// The changes that a transaction has made, which no other session sees until they're committed.
import ./plan { Plan, max_paths }
import ./refusal { Refusal }
import ./units { Capacity, Name }

// `was` is the committed row when the transaction first changed it. A row that's none doesn't
// exist.
pub data Change<T> { was: T?, now: T? }

pub type Draft { pub readonly paths: Map<Name, Change<Capacity>> = Map() }

pub fn Draft.new() -> Draft { Draft {} }

pub fn Draft.size(self) -> Int { @paths.size }

// ## Reading through the draft

pub fn Draft.path(self, committed: Plan, name: Name) -> Capacity {
  found = if @paths.get(name) is some(change) { change.now } else { committed.paths.get(name) }
  found else fail Refusal.missing("path", name)
}

pub fn Draft.applied_to(self, committed: Plan) -> Plan {
  var next = copy committed
  for name, change in @paths {
    if change.now is some(capacity) {
      next.paths.put(name, capacity)
    } else {
      next.paths.remove(name)
    }
  }

  next
}

// Fails if another transaction has since changed something that this one changes.
pub fn Draft.check_no_conflict(self, committed: Plan) {
  for name, change in @paths {
    if committed.paths.get(name) != change.was { fail Refusal.conflict("path", name) }
  }
}

// ## Making changes

pub fn Draft.set_path(edit self, committed: Plan, name: Name, capacity: Capacity?) {
  // There's room to drop every path and add as many new ones.
  if not @paths.has(name) and @paths.size >= 2 * max_paths {
    fail Refusal.full(2 * max_paths, "paths in a transaction")
  }

  edit change = @paths.get_or_insert(name, Change { was: committed.paths.get(name), now: none })
  change.now = capacity
}
