// Answers SHOW, DECLARE, FETCH and CLOSE. They read the latest committed plan, with any open
// transaction's changes on top, and what they show is remembered.
import ./cursor { Cursor }
import ./cursors { Cursors }
import ./draft { Draft }
import ./plan { Plan }
import ./protocol { Query }
import ./row { group_line, page, path_line }
import ./seen { Seen, too_many_names }
import ./stated
import ./transaction { Transaction }

// Whether a SHOW's row is remembered, and the steward is taken to know the others just as before.
// This says nothing of a FETCH.
pub spec fn is_noted(
  query: Query,
  seen: Seen,
  earlier: Seen,
  transaction: Transaction?,
  committed: Plan,
) -> Bool {
  if earlier.is_full() { return identical(seen, earlier) }
  if query is :fetch(_, _) { return true }
  draft = transaction?.draft else Draft()
  unseen = transaction?.at_begin else committed
  seen.paths.follows_query(
    earlier.paths,
    name => if query == :show_path(name) { draft.paths.sight(committed, name) } else { none },
    seen.conflict_count,
    unseen,
  )
    and seen.groups.follows_query(
      earlier.groups,
      name => if query == :show_group(name) { draft.groups.sight(committed, name) } else { none },
      seen.conflict_count,
      unseen,
    )
}

pub fn answer(
  query: Query,
  committed: Plan,
  transaction: Transaction?,
  edit cursors: Cursors,
  edit seen: Seen,
) -> Text {
  claim is_noted(query, seen, old seen, transaction, committed)
  claim if (old seen).is_full() and query is not :close(_) { fails }
  claim seen.has_forgotten_nothing(old seen)
  claim (old seen).is_full() or seen.size() <= stated.names_after_last_fetch

  // A new cursor is about the committed plan, with this session's own changes. A proof can't
  // follow it out of `cores.compute`, so keeping it under its name is only tested.
  claim before Cursor.new(subject, draft, plan) {
    query is :declare(_, asked)
      and subject == asked
      and identical(draft, transaction?.draft else Draft())
      and identical(plan, committed)
  }

  // A FETCH replies with the rows that the named cursor goes on to give.
  claim if succeeds and query is :fetch(name, count) {
    any page(rows) returned text {
      result == text and cursors.has_fetched(old cursors, name, rows, count)
    }
  }

  if seen.is_full() and query is not :close(_) { fail too_many_names }

  unchanged = Draft()
  draft = if transaction is some(open) { open.draft } else { unchanged }
  match query {
    :show_path(name) => {
      seen.paths.note_sight(name, draft.paths.sight(committed, name), seen.conflict_count)
      "OK {path_line(name, draft.paths.existing(committed, name))}"
    }
    :show_group(name) => {
      seen.groups.note_sight(name, draft.groups.sight(committed, name), seen.conflict_count)
      "OK {group_line(name, draft.groups.existing(committed, name))}"
    }
    :declare(name, subject) => {
      cursors.declare(name, subject, draft, committed, seen.conflict_count)
      if subject is :alternatives(group) {
        seen.groups.note_alternatives(group, transaction?.at_begin else committed)
      }

      "OK"
    }
    :fetch(name, count) => page(cursors.fetch(name, count, edit seen))
    :close(name) => {
      cursors.close(name)
      "OK"
    }
  }
}
