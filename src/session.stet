// One steward's session. It reads the latest committed plan, with its own uncommitted changes on
// top.
import cores
import ./cursor { Cursor }
import ./draft { Draft }
import ./plan { Plan }
import ./protocol { Edit, Query, Request }
import ./refusal { Refusal }
import ./row { page }
import ./seen { Seen }
import ./slow { SlowTerms }
import ./state { State }
import ./syntax
import ./transaction { Transaction }
import ./units { Name }

part proofs/session, proofs/looks

const max_cursors = 16
const max_seen = 250_000  // four of the largest plans, with no name in common
const too_many_names = Refusal.full(max_seen, "names seen by a session")

pub type Session {
  transaction: Transaction? = none,
  cursors: Map<Name, OpenCursor> = Map(),
  seen: Seen = Seen {},
}
  // One FETCH may pass the limit, and so may the transaction that's open by then.
  claim @seen.size() <= 251_000 + 120_000
  claim if @transaction is some(transaction) { @seen.size_outside(transaction.draft) <= 251_000 }

// `conflict_count` is the session's when the cursor was declared.
type OpenCursor { cursor: Cursor, conflict_count: Int }

pub fn Session.new() -> Session { Session {} }

pub spec fn Session.draft(self) -> Draft? { @transaction?.draft }

// Whether a transaction is open, and no line of it has been refused since BEGIN or RESUME.
pub spec fn Session.may_commit(self) -> Bool {
  @transaction is some(transaction) and not transaction.is_incomplete
}

// Whether the transaction is as it was, except that a conflict may have made some changes stale.
pub spec fn Session.has_transaction_of(self, earlier: Session) -> Bool {
  before = earlier.transaction else return @transaction is none
  @transaction is some(after) and after.has_changes_of(before)
}

// Returns the reply to a line. `save` has to save the whole draft, or else fail.
pub fn Session.respond<E>(
  edit self,
  line: [u8],
  committed: Plan,
  save: fn(Draft) fails Refusal | E,
) -> Text {
  // **What each line does to the transaction.**
  claim if protocol.parse(line) fails _ { @is_held_back(old self) }
  claim if succeeds and protocol.parse(line) returns request {
    match request {
      :begin => if (old self).draft() is none and (old @seen).size() < 250_000 {
        @has_just_begun(committed)
      } else {
        @is_held_back(old self)
      }
      :change(change) => if result.starts_with("OK") {
        @has_staged(old self, change, committed)
      } else {
        @is_held_back(old self)
      }
      :resume => identical(@draft(), (old self).draft()) and @may_commit() == (@draft() is not none)
      :commit => @draft() is none or @has_transaction_of(old self)
      :rollback => @draft() is none
      :query(_) => identical(@transaction, old @transaction)
    }
  }

  claim if @transaction is some(after) and (old @transaction) is some(before) {
    identical(after.at_begin, before.at_begin)
  }

  // Only a query or a commit changes what the steward has seen.
  claim if protocol.parse(line) returns request {
    match request {
      :query(query) => @has_noted(old self, query, committed)
      :commit => true
      :begin | :change(_) | :resume | :rollback => identical(@seen, old @seen)
    }
  } else {
    identical(@seen, old @seen)
  }

  claim @seen.has_forgotten_nothing(old @seen)

  request = protocol.parse(line) catch refusal { return @refuse_line(refusal) }
  {
    match request {
      :begin => @begin(committed)
      :change(change) => @stage(change, committed) catch refusal { @refuse_line(refusal) }
      :resume => @resume()
      :commit => @commit(save)
      :rollback => @rollback()
      :query(query) => @answer(query, committed)
    }
  } catch Refusal(refusal) {
    refusal.reply()
  }
}

spec fn Session.is_held_back(self, earlier: Session) -> Bool {
  identical(@draft(), earlier.draft()) and not @may_commit()
}

fn Session.refuse_line(edit self, refusal: Refusal) -> Text {
  if edit @transaction is some(transaction) { transaction.is_incomplete = true }
  refusal.reply()
}

// ## Transactions

spec fn Session.has_just_begun(self, committed: Plan) -> Bool {
  @transaction is some(transaction)
    and identical(transaction.at_begin, committed)
    and transaction.draft.size() == 0
    and not transaction.is_incomplete
}

fn Session.begin(edit self, committed: Plan) -> Text {
  if @has_seen_too_much() { return @refuse_line(too_many_names) }
  if @transaction is not none { return @refuse_line(:in_transaction) }
  @transaction = Transaction(copy committed)
  "OK"
}

spec fn Session.has_staged(self, earlier: Session, change: Edit, committed: Plan) -> Bool {
  @transaction is some(after)
    and earlier.transaction is some(before)
    and after.has_staged(before, change, committed, earlier.seen)
}

fn Session.stage(edit self, change: Edit, committed: Plan) -> Text {
  edit transaction = @transaction else fail Refusal.no_transaction
  transaction.stage(change, committed, @seen)
}

fn Session.resume(edit self) -> Text {
  edit transaction = @transaction else fail Refusal.no_transaction
  transaction.is_incomplete = false
  "OK"
}

// If the commit is refused, the transaction stays open, so that the steward can mend it.
fn Session.commit<E>(edit self, save: fn(Draft) fails Refusal | E) -> Text {
  edit transaction = @transaction else fail Refusal.no_transaction
  transaction.commit(edit @seen, save)
  reply = "OK {transaction.draft.size()}"
  @transaction = none
  reply
}

fn Session.rollback(edit self) -> Text {
  if @transaction is none { fail Refusal.no_transaction }
  @transaction = none
  "OK"
}

// ## Reading

fn Session.has_seen_too_much(self) -> Bool { @seen.size() >= max_seen }

// Whether a SHOW's row is remembered, and the steward is taken to know the others just as before.
// This says nothing of a FETCH.
spec fn Session.has_noted(self, earlier: Session, query: Query, committed: Plan) -> Bool {
  if earlier.has_seen_too_much() { return identical(@seen, earlier.seen) }
  draft = earlier.draft() else Draft()
  unseen = earlier.transaction?.at_begin else committed
  query is :fetch(_, _)
    or (@seen.paths.follows_query(
      earlier.seen.paths,
      name => if query == :show_path(name) { draft.paths.sight(committed, name) } else { none },
      @seen.conflict_count,
      unseen,
    )
      and @seen.groups.follows_query(
        earlier.seen.groups,
        name => if query == :show_group(name) { draft.groups.sight(committed, name) } else { none },
        @seen.conflict_count,
        unseen,
      ))
}

fn Session.answer(edit self, query: Query, committed: Plan) -> Text {
  claim identical(@transaction, old @transaction)
  claim @has_noted(old self, query, committed)
  claim if (old self).has_seen_too_much() and query is not :close(_) { fails }
  claim @seen.has_forgotten_nothing(old @seen)

  // A new cursor is about the committed plan, with this session's own changes. A proof can't
  // follow it out of `cores.compute`, so keeping it under its name is only tested.
  claim before Cursor.new(subject, draft, plan) {
    query is :declare(_, asked)
      and subject == asked
      and identical(draft, (old self).draft() else Draft())
      and identical(plan, committed)
  }

  // A FETCH replies with the rows that the named cursor goes on to give.
  claim if succeeds and query is :fetch(name, count) {
    (old @cursors).get(name) is some(before)
      and @cursors.get(name) is some(after)
      and any page(rows) returned text {
        result == text and after.cursor.has_fetched(before.cursor, rows, count)
      }
  }

  if @has_seen_too_much() and query is not :close(_) { fail too_many_names }

  unchanged = Draft()
  draft = if @transaction is some(transaction) { transaction.draft } else { unchanged }
  match query {
    :show_path(name) => {
      @seen.paths.note_sight(name, draft.paths.sight(committed, name), @seen.conflict_count)
      "OK PATH {name} {draft.paths.existing(committed, name)}"
    }
    :show_group(name) => {
      @seen.groups.note_sight(name, draft.groups.sight(committed, name), @seen.conflict_count)
      "OK GROUP {name} {syntax.group_text(draft.groups.existing(committed, name))}"
    }
    :declare(name, subject) => {
      if not @cursors.has(name) and @cursors.size >= max_cursors {
        fail Refusal.full(max_cursors, "cursors")
      }

      // In a large plan this takes a while, and other stewards are served meanwhile.
      cursor = cores.compute(() => Cursor(subject, draft, committed)) else fail Refusal.canceled
      @cursors[name] = OpenCursor { cursor, conflict_count: @seen.conflict_count }
      if subject is :alternatives(group) {
        @seen.groups.note_alternatives(group, @transaction?.at_begin else committed)
      }

      "OK"
    }
    :fetch(name, count) => {
      edit open = @cursors.get(name) else fail Refusal.missing("cursor", name)
      rows = open.cursor.fetch(count)
      for row in rows { @seen.note_row(row, open.conflict_count) }
      page(rows)
    }
    :close(name) => {
      _ = @cursors.swap_remove(name) else fail Refusal.missing("cursor", name)
      "OK"
    }
  }
}
