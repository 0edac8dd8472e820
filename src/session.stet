// One steward's session. It reads the latest committed plan, with its own uncommitted changes on
// top.
import cores
import ./bulk { only_shifts }
import ./cursor { Cursor }
import ./draft { Draft }
import ./knowledge { Change }
import ./plan { Plan }
import ./protocol { Edit, Query, Request }
import ./refusal { Refusal }
import ./replan { Outcome, ReplanTerms, has_replanned_groups, replanned }
import ./row { page }
import ./seen { Seen, no_more_outside }
import ./slow { SlowTerms, has_recorded_slow, has_slowed_groups, slowed }
import ./state { State }
import ./syntax
import ./units { Name }

part proofs/session, proofs/looks

const max_cursors = 16
const max_seen = 250_000  // four of the largest plans, with no name in common
const too_many_names = Refusal.full(max_seen, "names seen by a session")

pub type Session {
  transaction: Transaction? = none,
  cursors: Map<Name, OpenCursor> = Map(),
  seen: Seen = Seen {},
}
  // One FETCH may pass the limit, and so may the transaction that's open by then.
  claim @seen.size() <= 251_000 + 120_000
  claim if @transaction is some(transaction) { @seen.size_outside(transaction.draft) <= 251_000 }

// A client may send a whole transaction without waiting for the replies. So once one of its lines
// is refused, the rest can't be committed until the steward says RESUME.
type Transaction { at_begin: Plan, draft: Draft = Draft(), is_incomplete: Bool = false }

// `conflict_count` is the session's when the cursor was declared.
type OpenCursor { cursor: Cursor, conflict_count: Int }

pub fn Session.new() -> Session { Session {} }

pub spec fn Session.draft(self) -> Draft? { @transaction?.draft }

// Whether a transaction is open, and no line of it has been refused since BEGIN or RESUME.
pub spec fn Session.may_commit(self) -> Bool {
  @transaction is some(transaction) and not transaction.is_incomplete
}

// Whether the transaction is as it was, except that a conflict may have made some changes stale.
pub spec fn Session.has_transaction_of(self, earlier: Session) -> Bool {
  before = earlier.draft() else return @draft() is none
  @draft() is some(draft) and draft.has_changes_of(before) and @may_commit() == earlier.may_commit()
}

// Returns the reply to a line. `commit` has to save the whole draft, or else fail.
pub fn Session.respond<E>(
  edit self,
  line: [u8],
  committed: Plan,
  commit: fn(Draft) fails Refusal | E,
) -> Text {
  // **What each line does to the transaction.**
  claim if protocol.parse(line) fails _ { @is_held_back(old self) }
  claim if succeeds and protocol.parse(line) returns request {
    match request {
      :begin => if (old self).draft() is none and (old @seen).size() < 250_000 {
        @has_just_begun(committed)
      } else {
        @is_held_back(old self)
      }
      :change(change) => if result == "OK" {
        @has_staged(old self, change, committed)
      } else {
        @is_held_back(old self)
      }
      :replan(terms) => if result.starts_with("OK ") {
        @has_replanned(old self, terms, committed)
      } else {
        @is_held_back(old self)
      }
      :slow(terms) => if result.starts_with("OK ") {
        @has_slowed(old self, terms, committed)
      } else {
        @is_held_back(old self)
      }
      :resume => identical(@draft(), (old self).draft()) and @may_commit() == (@draft() is not none)
      :commit => @draft() is none or @has_transaction_of(old self)
      :rollback => @draft() is none
      :query(_) => identical(@transaction, old @transaction)
    }
  }

  claim if @transaction is some(after) and (old @transaction) is some(before) {
    identical(after.at_begin, before.at_begin)
  }

  // Only a query or a commit changes what the steward has seen.
  claim if protocol.parse(line) returns request {
    match request {
      :query(query) => @has_noted(old self, query, committed)
      :commit => true
      :begin | :change(_) | :replan(_) | :slow(_) | :resume | :rollback =>
        identical(@seen, old @seen)
    }
  } else {
    identical(@seen, old @seen)
  }

  claim @seen.has_forgotten_nothing(old @seen)

  request = protocol.parse(line) catch refusal { return @refuse_line(refusal) }
  {
    match request {
      :begin => @begin(committed)
      :change(change) => @stage(change, committed) catch refusal { @refuse_line(refusal) }
      :replan(terms) => @replan(terms, committed) catch refusal { @refuse_line(refusal) }
      :slow(terms) => @slow(terms, committed) catch refusal { @refuse_line(refusal) }
      :resume => @resume()
      :commit => @commit(commit)
      :rollback => @rollback()
      :query(query) => @answer(query, committed)
    }
  } catch Refusal(refusal) {
    refusal.reply()
  }
}

spec fn Session.is_held_back(self, earlier: Session) -> Bool {
  identical(@draft(), earlier.draft()) and not @may_commit()
}

fn Session.refuse_line(edit self, refusal: Refusal) -> Text {
  if edit @transaction is some(transaction) { transaction.is_incomplete = true }
  refusal.reply()
}

// ## Transactions

spec fn Session.has_just_begun(self, committed: Plan) -> Bool {
  @transaction is some(transaction)
    and identical(transaction.at_begin, committed)
    and transaction.draft.size() == 0
    and not transaction.is_incomplete
}

fn Session.begin(edit self, committed: Plan) -> Text {
  if @has_seen_too_much() { return @refuse_line(too_many_names) }
  if @transaction is not none { return @refuse_line(:in_transaction) }
  @transaction = Transaction { at_begin: copy committed }
  "OK"
}

// Whether the transaction is that of `earlier`, with this one change more.
spec fn Session.has_staged(self, earlier: Session, change: Edit, committed: Plan) -> Bool {
  Transaction { at_begin, draft: before, .. } = earlier.transaction else return false
  draft = @draft() else return false
  seen = earlier.seen
  @may_commit() == earlier.may_commit() and match change {
    :set_path(name, now) => draft.differs_only_in_paths(before)
      and draft.paths.adds(
        before.paths,
        committed,
        name,
        seen.paths.change_by_line(name, now, at_begin),
      )
    :drop_path(name) => draft.differs_only_in_paths(before)
      and draft.paths.adds(before.paths, committed, name, Change {
        basis: seen.paths.basis(name, at_begin),
        now: none,
      })
    :set_group(name, now) => draft.differs_only_in_groups(before)
      and draft.groups.adds(
        before.groups,
        committed,
        name,
        seen.groups.change_by_line(name, now, at_begin),
      )
    :drop_group(name) => draft.differs_only_in_groups(before)
      and draft.groups.adds(before.groups, committed, name, Change {
        basis: seen.groups.basis(name, at_begin),
        now: none,
      })
    :move(name, departure) =>
      draft.moves(before, committed, name, departure, seen.groups.basis(name, at_begin))
    :shift(name, minutes) =>
      draft.shifts(before, committed, name, minutes, seen.groups.basis(name, committed))
  }
}

fn Session.stage(edit self, change: Edit, committed: Plan) -> Text {
  claim if succeeds { result == "OK" and @has_staged(old self, change, committed) }
  claim if fails { identical(self, old self) }
  claim identical(@seen, old @seen)

  edit transaction = @transaction else fail Refusal.no_transaction
  edit draft = transaction.draft
  spec before = draft
  at_begin = transaction.at_begin
  match change {
    :set_path(name, capacity) =>
      draft.paths.add(committed, name, @seen.paths.change_by_line(name, capacity, at_begin))
    :drop_path(name) => {
      _ = draft.paths.existing(committed, name)
      draft.paths.add(committed, name, @seen.paths.change_by_drop(name, at_begin))
    }
    :set_group(name, group) => {
      for path in group.route.paths() { _ = draft.paths.existing(committed, path) }
      draft.groups.add(committed, name, @seen.groups.change_by_line(name, group, at_begin))
    }
    :drop_group(name) => {
      _ = draft.groups.existing(committed, name)
      draft.groups.add(committed, name, @seen.groups.change_by_drop(name, at_begin))
    }
    :move(name, departure) =>
      draft.move(committed, name, departure, @seen.groups.basis(name, at_begin))
    // A shift adds to any move that was made since BEGIN, so it needs no look at the group first.
    :shift(name, minutes) =>
      draft.shift(committed, name, minutes, @seen.groups.basis(name, committed))
  }

  proof no_more_outside(@seen, draft, @seen, before)
  "OK"
}

spec fn Session.has_replanned(self, earlier: Session, terms: ReplanTerms, committed: Plan) -> Bool {
  before = earlier.draft() else return false
  draft = @draft() else return false
  @may_commit() == earlier.may_commit()
    and has_replanned_groups(draft, before, committed, terms)
    and identical(draft.slow_records, before.slow_records)
    and only_shifts(draft, before, committed, earlier.seen)
}

fn Session.replan(edit self, terms: ReplanTerms, committed: Plan) -> Text {
  claim if succeeds {
    result.starts_with("OK ") and @has_replanned(old self, terms, committed)
  }

  claim if fails { identical(self, old self) }
  claim identical(@seen, old @seen)
  claim if @transaction is some(after) {
    (old @transaction) is some(earlier) and identical(after.at_begin, earlier.at_begin)
  }

  edit transaction = @transaction else fail Refusal.no_transaction
  Outcome { draft, moved, worst } = replanned(transaction.draft, committed, @seen, terms)
  proof no_more_outside(@seen, draft, @seen, transaction.draft)
  transaction.draft = draft
  "OK {moved} WORST {worst}"
}

spec fn Session.has_slowed(self, earlier: Session, terms: SlowTerms, committed: Plan) -> Bool {
  before = earlier.draft() else return false
  draft = @draft() else return false
  @may_commit() == earlier.may_commit()
    and has_slowed_groups(draft, before, committed, terms)
    and has_recorded_slow(draft, before, committed, terms)
    and only_shifts(draft, before, committed, earlier.seen)
}

fn Session.slow(edit self, terms: SlowTerms, committed: Plan) -> Text {
  claim if succeeds {
    result.starts_with("OK ") and @has_slowed(old self, terms, committed)
  }

  claim if fails { identical(self, old self) }
  claim identical(@seen, old @seen)
  claim if @transaction is some(after) {
    (old @transaction) is some(earlier) and identical(after.at_begin, earlier.at_begin)
  }

  edit transaction = @transaction else fail Refusal.no_transaction
  (draft, count) = slowed(transaction.draft, committed, @seen, terms)
  proof no_more_outside(@seen, draft, @seen, transaction.draft)
  transaction.draft = draft
  "OK {count}"
}

fn Session.resume(edit self) -> Text {
  edit transaction = @transaction else fail Refusal.no_transaction
  transaction.is_incomplete = false
  "OK"
}

// If the commit is refused, the transaction stays open, so that the steward can mend it.
fn Session.commit<E>(edit self, commit: fn(Draft) fails Refusal | E) -> Text {
  claim if @transaction is some(after) {
    (old @transaction) is some(earlier)
      and identical(after.at_begin, earlier.at_begin)
      and @has_transaction_of(old self)
  }

  // It only brings the steward up to date on their own changes, or warns them of the rows in
  // conflict.
  claim if succeeds {
    (old self).draft() is some(draft) and @seen.follows_commit(old @seen, draft)
  } else if fails Refusal(:conflict(conflicts)) {
    @seen.follows_conflict(old @seen, conflicts)
  } else {
    identical(@seen, old @seen)
  }

  // Every row in conflict then needs a look, whether or not the reply names it.
  claim if fails Refusal(:conflict(conflicts)) {
    (every name in conflicts.paths { @owes_look_at_path(name) })
      and (every name in conflicts.groups { @owes_look_at_group(name) })
  }

  edit transaction = @transaction else fail Refusal.no_transaction
  if transaction.is_incomplete { fail Refusal.incomplete }
  spec before = transaction.draft
  commit(transaction.draft) catch Refusal(refusal) {
    if refusal is :conflict(conflicts) {
      transaction.draft.note_conflicts(conflicts)
      @seen.note_conflicts(conflicts)
      proof no_more_outside(@seen, transaction.draft, old @seen, before)
    }

    fail refusal
  }

  @seen.note_commit(transaction.draft)
  proof no_more_outside(@seen, before, old @seen, before)
  reply = "OK {transaction.draft.size()}"
  @transaction = none
  reply
}

fn Session.rollback(edit self) -> Text {
  if @transaction is none { fail Refusal.no_transaction }
  @transaction = none
  "OK"
}

// ## Reading

fn Session.has_seen_too_much(self) -> Bool { @seen.size() >= max_seen }

// Whether a SHOW's row is remembered, and the steward is taken to know the others just as before.
// This says nothing of a FETCH.
spec fn Session.has_noted(self, earlier: Session, query: Query, committed: Plan) -> Bool {
  if earlier.has_seen_too_much() { return identical(@seen, earlier.seen) }
  draft = earlier.draft() else Draft()
  unseen = earlier.transaction?.at_begin else committed
  query is :fetch(_, _)
    or (@seen.paths.follows_query(
      earlier.seen.paths,
      name => if query == :show_path(name) { draft.paths.sight(committed, name) } else { none },
      @seen.conflict_count,
      unseen,
    )
      and @seen.groups.follows_query(
        earlier.seen.groups,
        name => if query == :show_group(name) { draft.groups.sight(committed, name) } else { none },
        @seen.conflict_count,
        unseen,
      ))
}

fn Session.answer(edit self, query: Query, committed: Plan) -> Text {
  claim identical(@transaction, old @transaction)
  claim @has_noted(old self, query, committed)
  claim if (old self).has_seen_too_much() and query is not :close(_) { fails }
  claim @seen.has_forgotten_nothing(old @seen)

  // A new cursor is about the committed plan, with this session's own changes. A proof can't
  // follow it out of `cores.compute`, so keeping it under its name is only tested.
  claim before Cursor.new(subject, draft, plan) {
    query is :declare(_, asked)
      and subject == asked
      and identical(draft, (old self).draft() else Draft())
      and identical(plan, committed)
  }

  // A FETCH replies with the rows that the named cursor goes on to give.
  claim if succeeds and query is :fetch(name, count) {
    (old @cursors).get(name) is some(before)
      and @cursors.get(name) is some(after)
      and any page(rows) returned text {
        result == text and after.cursor.has_fetched(before.cursor, rows, count)
      }
  }

  if @has_seen_too_much() and query is not :close(_) { fail too_many_names }

  unchanged = Draft()
  draft = if @transaction is some(transaction) { transaction.draft } else { unchanged }
  match query {
    :show_path(name) => {
      @seen.paths.note_sight(name, draft.paths.sight(committed, name), @seen.conflict_count)
      "OK PATH {name} {draft.paths.existing(committed, name)}"
    }
    :show_group(name) => {
      @seen.groups.note_sight(name, draft.groups.sight(committed, name), @seen.conflict_count)
      "OK GROUP {name} {syntax.group_text(draft.groups.existing(committed, name))}"
    }
    :declare(name, subject) => {
      if not @cursors.has(name) and @cursors.size >= max_cursors {
        fail Refusal.full(max_cursors, "cursors")
      }

      // In a large plan this takes a while, and other stewards are served meanwhile.
      cursor = cores.compute(() => Cursor(subject, draft, committed)) else fail Refusal.canceled
      @cursors[name] = OpenCursor { cursor, conflict_count: @seen.conflict_count }
      if subject is :alternatives(group) {
        @seen.groups.note_alternatives(group, @transaction?.at_begin else committed)
      }

      "OK"
    }
    :fetch(name, count) => {
      edit open = @cursors.get(name) else fail Refusal.missing("cursor", name)
      rows = open.cursor.fetch(count)
      for row in rows { @seen.note_row(row, open.conflict_count) }
      page(rows)
    }
    :close(name) => {
      _ = @cursors.swap_remove(name) else fail Refusal.missing("cursor", name)
      "OK"
    }
  }
}
