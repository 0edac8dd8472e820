// One steward's transaction, from BEGIN until it's committed or discarded.
import ./bulk { only_shifts }
import ./draft { Draft }
import ./knowledge { Change }
import ./plan { Plan }
import ./protocol { Edit }
import ./refusal { Refusal }
import ./replan { Outcome, has_replanned_groups, replanned }
import ./seen { Seen, no_more_outside }
import ./slow { has_recorded_slow, has_slowed_groups, slowed }

// A client may send a whole transaction without waiting for the replies. So once one of its lines
// is refused, it's incomplete, and the rest can't be committed until the steward says RESUME.
pub type Transaction {
  pub readonly at_begin: Plan,
  pub readonly draft: Draft = Draft(),
  pub is_incomplete: Bool = false,
}

pub fn Transaction.new(take committed: Plan) -> Transaction { Transaction { at_begin: committed } }

// ## Making a change

// **What each change does.** Whether this is `earlier`, with that one change more.
pub spec fn Transaction.has_staged(
  self,
  earlier: Transaction,
  change: Edit,
  committed: Plan,
  seen: Seen,
) -> Bool {
  Transaction { at_begin, draft: before, is_incomplete } = earlier
  identical(@at_begin, at_begin) and @is_incomplete == is_incomplete and match change {
    :set_path(name, now) =>
      @draft.changes_path(before, committed, name, seen.paths.change_by_line(name, now, at_begin))
    :drop_path(name) => @draft.changes_path(before, committed, name, Change {
      basis: seen.paths.basis(name, at_begin),
      now: none,
    })
    :set_group(name, now) =>
      @draft.changes_group(before, committed, name, seen.groups.change_by_line(name, now, at_begin))
    :drop_group(name) => @draft.changes_group(before, committed, name, Change {
      basis: seen.groups.basis(name, at_begin),
      now: none,
    })
    :move(name, departure) =>
      @draft.moves(before, committed, name, departure, seen.groups.basis(name, at_begin))
    :shift(name, minutes) =>
      @draft.shifts(before, committed, name, minutes, seen.groups.basis(name, committed))
    :replan(terms) => has_replanned_groups(@draft, before, committed, terms)
      and identical(@draft.slow_records, before.slow_records)
      and only_shifts(@draft, before, committed, seen)
    :slow(terms) => has_slowed_groups(@draft, before, committed, terms)
      and has_recorded_slow(@draft, before, committed, terms)
      and only_shifts(@draft, before, committed, seen)
  }
}

// Makes the change, and returns its reply.
pub fn Transaction.stage(edit self, change: Edit, committed: Plan, seen: Seen) -> Text {
  claim if succeeds { @has_staged(old self, change, committed, seen) }
  claim if succeeds {
    if change is :replan(_) | :slow(_) { result.starts_with("OK ") } else { result == "OK" }
  }

  claim if fails { identical(self, old self) }
  claim seen.size_outside(@draft) <= seen.size_outside(old @draft)

  edit draft = @draft
  var reply = "OK"
  match change {
    :set_path(name, capacity) =>
      draft.paths.add(committed, name, seen.paths.change_by_line(name, capacity, @at_begin))
    :drop_path(name) => {
      _ = draft.paths.existing(committed, name)
      draft.paths.add(committed, name, seen.paths.change_by_drop(name, @at_begin))
    }
    :set_group(name, group) => {
      for path in group.route.paths() { _ = draft.paths.existing(committed, path) }
      draft.groups.add(committed, name, seen.groups.change_by_line(name, group, @at_begin))
    }
    :drop_group(name) => {
      _ = draft.groups.existing(committed, name)
      draft.groups.add(committed, name, seen.groups.change_by_drop(name, @at_begin))
    }
    :move(name, departure) =>
      draft.move(committed, name, departure, seen.groups.basis(name, @at_begin))
    // A shift adds to any move that was made since BEGIN, so it needs no look at the group first.
    :shift(name, minutes) =>
      draft.shift(committed, name, minutes, seen.groups.basis(name, committed))
    :replan(terms) => {
      Outcome { draft: next, moved, worst } = replanned(draft, committed, seen, terms)
      (draft, reply) = (next, "OK {moved} WORST {worst}")
    }
    :slow(terms) => {
      (next, count) = slowed(draft, committed, seen, terms)
      (draft, reply) = (next, "OK {count}")
    }
  }

  proof no_more_outside(seen, @draft, seen, old @draft)
  reply
}

// ## Committing

// Whether this is `earlier`, except that a conflict may have made some changes stale.
pub spec fn Transaction.has_changes_of(self, earlier: Transaction) -> Bool {
  @draft.has_changes_of(earlier.draft)
    and identical(@at_begin, earlier.at_begin)
    and @is_incomplete == earlier.is_incomplete
}

// `save` has to save the whole draft, or else fail.
pub fn Transaction.commit<E>(edit self, edit seen: Seen, save: fn(Draft) fails Refusal | E) {
  claim @has_changes_of(old self)

  // It only brings the steward up to date on their own changes, or warns them of the rows in
  // conflict. Each of those then needs a look, whether or not the reply names it.
  claim if succeeds {
    seen.follows_commit(old seen, old @draft)
  } else if fails Refusal(:conflict(conflicts)) {
    seen.follows_conflict(old seen, conflicts) and @draft.follows_conflict(old @draft, conflicts)
  } else {
    identical(seen, old seen)
  }

  // So any name that it adds to those seen is in the draft.
  claim seen.size_outside(@draft) <= (old seen).size_outside(old @draft)
  claim seen.size() <= seen.size_outside(@draft) + @draft.size()

  proof no_more_outside(seen, @draft, seen, @draft)
  if @is_incomplete { fail Refusal.incomplete }
  save(@draft) catch Refusal(refusal) {
    if refusal is :conflict(conflicts) {
      @draft.note_conflicts(conflicts)
      seen.note_conflicts(conflicts)
      proof no_more_outside(seen, @draft, old seen, old @draft)
    }

    fail refusal
  }

  seen.note_commit(@draft)
  proof no_more_outside(seen, @draft, old seen, @draft)
}
