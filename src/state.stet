// The committed plan, which is all that the server saves.
import server/saved_state
import server/store
import ./draft { Draft }
import ./plan { Plan, max_groups, max_paths }
import ./refusal { Refusal }

pub type State { pub readonly plan: Plan = Plan {} }

pub State is store.Tables

pub State is saved_state.Stored {
  fn rules(_before: State, _after: State, edit _tx: saved_state.Tx) {}
}

pub const database = saved_state.Database<State>.new()

pub fn State.new() -> State { State {} }

// This is the only way to change the plan.
pub fn State.commit(edit self, draft: Draft) {
  // **All or nothing.** A commit that fails leaves the plan exactly as it was.
  claim if fails { identical(self, old self) }

  draft.check_no_conflict(@plan)
  next = draft.applied_to(@plan)
  if next.paths.size() > max_paths { fail Refusal.full(max_paths, "paths") }
  if next.groups.size() > max_groups { fail Refusal.full(max_groups, "groups") }
  for path in draft.paths_at_risk() {
    if next.jams_on(path).first() is some(jam) {
      fail Refusal.crowded(path, jam, next.capacity(path))
    }
  }

  @plan = next
}
