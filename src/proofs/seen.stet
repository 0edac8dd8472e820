part of seen

// How many of the names that are remembered aren't in the draft.
pub spec fn Seen.size_outside(self, draft: Draft) -> Int {
  names_outside(@paths, draft.paths).size + names_outside(@groups, draft.groups).size
}

spec fn names_outside<T: Kind>(memories: Memories<T>, changes: Changes<T>) -> [Name] {
  outside(memories.by_name.keys(), changes.by_name.keys())
}

spec fn outside(names: [Name], others: [Name]) -> [Name] {
  names.filter(name => not others.has(name))
}

// If a session only learns names that are in its draft, it grows by at most the draft's size.
pub proof fn no_more_outside(seen: Seen, draft: Draft, earlier: Seen, earlier_draft: Draft) {
  require is_nothing_new_outside(seen.paths, draft.paths, earlier.paths, earlier_draft.paths)
  require is_nothing_new_outside(seen.groups, draft.groups, earlier.groups, earlier_draft.groups)
  claim seen.size_outside(draft) <= earlier.size_outside(earlier_draft)
  claim seen.paths.by_name.size + seen.groups.by_name.size
    <= seen.size_outside(draft) + draft.paths.by_name.size + draft.groups.by_name.size

  count_outside(
    seen.paths.by_name.keys(),
    draft.paths.by_name.keys(),
    names_outside(earlier.paths, earlier_draft.paths),
  )
  count_outside(
    seen.groups.by_name.keys(),
    draft.groups.by_name.keys(),
    names_outside(earlier.groups, earlier_draft.groups),
  )
}

spec fn is_nothing_new_outside<T: Kind>(
  memories: Memories<T>,
  changes: Changes<T>,
  earlier: Memories<T>,
  earlier_changes: Changes<T>,
) -> Bool {
  every name: Name {
    if memories.by_name.has(name) and not changes.by_name.has(name) {
      earlier.by_name.has(name) and not earlier_changes.by_name.has(name)
    }
  }
}

proof fn count_outside(names: [Name], others: [Name], allowed: [Name]) {
  require names.all_distinct(name => name)
  require every name in names { others.has(name) or allowed.has(name) }
  claim outside(names, others).size <= allowed.size
  claim names.size <= outside(names, others).size + others.size

  pigeonhole(outside(names, others), name => name, allowed)
  pigeonhole(names, name => name, outside(names, others) + others)
}
