// A plan has two kinds of row, paths and groups. Transactions, looks and conflicts treat them
// alike, so that code is written for any Kind. A path and a group of one name are separate rows.
import ./group { Group }
import ./plan { Plan, max_groups, max_paths }
import ./stated
import ./units { Capacity, Name }

pub trait Kind: Equal + Copy + Owned {
  const noun: Str
  const max_rows: Int  // in a plan
  in_plan(plan: Plan, name: Name) -> Self? uses nothing

  // Claims use these two, so that a slip in the members above can't change what's proved.
  spec stated_max_changes() -> Int  // in a transaction
  spec row_in(plan: Plan, name: Name) -> Self?
}

// A path's row is just its capacity.
pub Capacity is Kind {
  noun = "path"
  max_rows = max_paths
  fn in_plan(plan: Plan, name: Name) -> Capacity? { plan.paths.get(name) }
  spec fn stated_max_changes() -> Int { stated.paths_in_transaction }
  spec fn row_in(plan: Plan, name: Name) -> Capacity? { plan.paths.row(name) }
}

pub Group is Kind {
  noun = "group"
  max_rows = max_groups
  fn in_plan(plan: Plan, name: Name) -> Group? { plan.groups.get(name) }
  spec fn stated_max_changes() -> Int { stated.groups_in_transaction }
  spec fn row_in(plan: Plan, name: Name) -> Group? { plan.groups.row(name) }
}
