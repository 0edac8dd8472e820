part of seen

// How many of the names that are remembered aren't in the draft.
pub spec fn Seen.size_outside(self, draft: Draft) -> Int {
  outside(@paths.keys(), draft.paths.by_name.keys()).size
    + outside(@groups.keys(), draft.groups.by_name.keys()).size
}

spec fn outside(names: [Name], others: [Name]) -> [Name] {
  names.filter(name => not others.has(name))
}

// If a session only learns names that are in its draft, it grows by at most the draft's size.
pub proof fn no_more_outside(seen: Seen, draft: Draft, earlier: Seen, earlier_draft: Draft) {
  require every name: Name {
    if seen.paths.has(name) and not draft.paths.by_name.has(name) {
      earlier.paths.has(name) and not earlier_draft.paths.by_name.has(name)
    }
  }

  require every name: Name {
    if seen.groups.has(name) and not draft.groups.by_name.has(name) {
      earlier.groups.has(name) and not earlier_draft.groups.by_name.has(name)
    }
  }

  claim seen.size_outside(draft) <= earlier.size_outside(earlier_draft)
  claim seen.paths.size + seen.groups.size
    <= seen.size_outside(draft) + draft.paths.by_name.size + draft.groups.by_name.size

  count_outside(
    seen.paths.keys(),
    draft.paths.by_name.keys(),
    outside(earlier.paths.keys(), earlier_draft.paths.by_name.keys()),
  )
  count_outside(
    seen.groups.keys(),
    draft.groups.by_name.keys(),
    outside(earlier.groups.keys(), earlier_draft.groups.by_name.keys()),
  )
}

proof fn count_outside(names: [Name], others: [Name], allowed: [Name]) {
  require names.all_distinct(name => name)
  require every name in names { others.has(name) or allowed.has(name) }
  claim outside(names, others).size <= allowed.size
  claim names.size <= outside(names, others).size + others.size

  pigeonhole(outside(names, others), name => name, allowed)
  pigeonhole(names, name => name, outside(names, others) + others)
}
