// The committed plan, which is all that the server saves.
import server/saved_state
import server/store
import ./plan { Plan }
import ./refusal { Refusal }
import ./units { Capacity, Name }

const max_paths = 10_000

pub type State { pub readonly plan: Plan = Plan {} }

pub State is store.Tables

pub State is saved_state.Stored {
  fn rules(_before: State, _after: State, edit _tx: saved_state.Tx) {}
}

pub const database = saved_state.Database<State>.new()

pub fn State.set_path(edit self, name: Name, capacity: Capacity) {
  if not @plan.paths.has(name) and @plan.paths.size() >= max_paths {
    fail Refusal.full(max_paths, "paths")
  }

  @plan.paths.put(name, capacity)
}
