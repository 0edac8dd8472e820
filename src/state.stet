// The committed plan, which is all that the server saves.
import server/saved_state
import server/store
import ./draft { Draft }
import ./plan { Plan, max_groups, max_paths, stays_safe }
import ./refusal { Refusal }
import ./units { Name }

pub type State { pub readonly plan: Plan = Plan {} }

pub State is store.Tables

pub State is saved_state.Stored {
  fn rules(before: State, after: State, edit tx: saved_state.Tx) {
    // **No committed plan exceeds a capacity.** A new plan doesn't, and no change makes it.
    if not tx.skips_proof {
      proved require if before.plan.is_safe() { after.plan.is_safe() }
    }
  }
}

pub proof fn new_state_is_safe() { claim State {}.plan.is_safe() }

pub const database = saved_state.Database<State>.new()

pub fn State.new() -> State { State {} }

// This is the only way to change the plan.
pub fn State.commit(edit self, draft: Draft) {
  // **All or nothing.** A commit makes exactly the draft's changes, or else none.
  claim if succeeds { draft.leads_to(old @plan, @plan) }
  claim if fails { identical(self, old self) }

  // It never overwrites a change that was committed after the steward saw that row, or changed it.
  claim if succeeds { draft.is_up_to_date(old @plan) }
  claim if not draft.is_up_to_date(old @plan) { fails :conflict(_) }

  // No SLOW has missed a group in the plan that it saves.
  claim if succeeds {
    every name: Name { not draft.misses(@plan, name) }
  }

  // It keeps the plan safe, and refuses a draft only if it's out of date, too large or unsafe, or
  // a SLOW has missed a group.
  claim if (old @plan).is_safe() { @plan.is_safe() }
  claim if draft.is_up_to_date(old @plan) and is_acceptable(draft.applied_to(old @plan), draft) {
    succeeds
  }

  claim if succeeds {
    @plan.paths.size() <= max_paths and @plan.groups.size() <= max_groups
  }

  // The conflict, the missed groups or the bottleneck that it's refused for are real.
  claim if fails :conflict(conflicts) { draft.has_conflicts(@plan, conflicts) }
  claim if fails :unslowed(names) {
    every name: Name {
      names.has(name) == draft.misses(draft.applied_to(old @plan), name)
    }
  }

  claim if fails :crowded(path, jam, capacity) {
    refused = draft.applied_to(old @plan)
    refused.is_bottleneck(path, jam) and capacity == refused.capacity(path)
  }

  draft.check_no_conflict(@plan)
  next = draft.applied_to(@plan)
  draft.check_none_missed(next)
  if next.paths.size() > max_paths { fail Refusal.full(max_paths, "paths") }
  if next.groups.size() > max_groups { fail Refusal.full(max_groups, "groups") }
  at_risk = draft.paths_at_risk()
  for path in at_risk {
    if next.jams_on(path).first() is some(jam) {
      fail Refusal.crowded(path, jam, next.capacity(path))
    }
  }

  prove every path: Name {
    if @plan.is_safe() { next.is_safe_on(path) }
  } by {
    if not at_risk.has(path) { stays_safe(@plan, next, path) }
  }

  @plan = next
}

spec fn is_acceptable(plan: Plan, draft: Draft) -> Bool {
  plan.is_safe()
    and plan.paths.size() <= max_paths
    and plan.groups.size() <= max_groups
    and every name: Name { not draft.misses(plan, name) }
}
