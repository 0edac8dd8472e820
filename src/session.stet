// One steward's session, which runs each of their lines in turn.
import ./cursors { Cursors }
import ./draft { Draft }
import ./group { Group }
import ./knowledge { Basis, Change, Look, Memory, Sight }
import ./plan { Plan }
import ./protocol { Edit, Query, Request }
import ./queries { answer, is_noted }
import ./refusal { Conflicts, Refusal }
import ./seen { Seen, too_many_names }
import ./slow { SlowTerms }
import ./state { State }
import ./stated
import ./transaction { Transaction }
import ./units { Capacity, Name }

part proofs/turns, proofs/rows, proofs/looks, proofs/slow

pub type Session {
  transaction: Transaction? = none,
  cursors: Cursors = Cursors(),
  seen: Seen = Seen {},
}
  claim @seen.size() <= stated.names_remembered
  claim if @transaction is some(transaction) {
    @seen.size_outside(transaction.draft) <= stated.names_after_last_fetch
  }

pub fn Session.new() -> Session { Session {} }

pub spec fn Session.draft(self) -> Draft? { @transaction?.draft }

// Whether a transaction is open, and no line of it has been refused since BEGIN or RESUME.
pub spec fn Session.may_commit(self) -> Bool {
  @transaction is some(transaction) and not transaction.is_incomplete
}

// Whether the transaction is as it was, except that a conflict may have made some changes stale.
pub spec fn Session.has_transaction_of(self, earlier: Session) -> Bool {
  before = earlier.transaction else return @transaction is none
  @transaction is some(after) and after.has_changes_of(before)
}

// Returns the reply to a line. `save` has to save the whole draft, or else fail.
pub fn Session.respond<E>(
  edit self,
  line: [u8],
  committed: Plan,
  save: fn(Draft) fails Refusal | E,
) -> Text {
  // **What each line does to the transaction.**
  claim if protocol.parse(line) fails _ { @is_held_back(old self) }
  claim if succeeds and protocol.parse(line) returns request {
    match request {
      :begin => if (old self).draft() is none and (old @seen).size() < stated.names_seen {
        @has_just_begun(committed)
      } else {
        @is_held_back(old self)
      }
      :change(change) => if result.starts_with("OK") {
        @has_staged(old self, change, committed)
      } else {
        @is_held_back(old self)
      }
      :resume => identical(@draft(), (old self).draft()) and @may_commit() == (@draft() is not none)
      :commit => @draft() is none or @has_transaction_of(old self)
      :rollback => @draft() is none
      :query(_) => identical(@transaction, old @transaction)
    }
  }

  claim if @transaction is some(after) and (old @transaction) is some(before) {
    identical(after.at_begin, before.at_begin)
  }

  // Only a query or a commit changes what the steward has seen.
  claim if protocol.parse(line) returns request {
    match request {
      :query(query) => is_noted(query, @seen, old @seen, old @transaction, committed)
      :commit => true
      :begin | :change(_) | :resume | :rollback => identical(@seen, old @seen)
    }
  } else {
    identical(@seen, old @seen)
  }

  claim @seen.has_forgotten_nothing(old @seen)

  request = protocol.parse(line) catch refusal { return @refuse_line(refusal) }
  {
    match request {
      :begin => @begin(committed)
      :change(change) => @stage(change, committed) catch refusal { @refuse_line(refusal) }
      :resume => @resume()
      :commit => @commit(save)
      :rollback => @rollback()
      :query(query) => answer(query, committed, @transaction, edit @cursors, edit @seen)
    }
  } catch Refusal(refusal) {
    refusal.reply()
  }
}

spec fn Session.is_held_back(self, earlier: Session) -> Bool {
  identical(@draft(), earlier.draft()) and not @may_commit()
}

fn Session.refuse_line(edit self, refusal: Refusal) -> Text {
  if edit @transaction is some(transaction) { transaction.is_incomplete = true }
  refusal.reply()
}

// ## Transactions

spec fn Session.has_just_begun(self, committed: Plan) -> Bool {
  @transaction is some(transaction)
    and identical(transaction.at_begin, committed)
    and transaction.draft.size() == 0
    and not transaction.is_incomplete
}

fn Session.begin(edit self, committed: Plan) -> Text {
  if @seen.is_full() { return @refuse_line(too_many_names) }
  if @transaction is not none { return @refuse_line(:in_transaction) }
  @transaction = Transaction(copy committed)
  "OK"
}

spec fn Session.has_staged(self, earlier: Session, change: Edit, committed: Plan) -> Bool {
  @transaction is some(after)
    and earlier.transaction is some(before)
    and after.has_staged(before, change, committed, earlier.seen)
}

fn Session.stage(edit self, change: Edit, committed: Plan) -> Text {
  claim if succeeds {
    result.starts_with("OK") and @has_staged(old self, change, committed)
  }

  claim if fails { identical(self, old self) }
  claim identical(@seen, old @seen)

  edit transaction = @transaction else fail Refusal.no_transaction
  transaction.stage(change, committed, @seen)
}

fn Session.resume(edit self) -> Text {
  edit transaction = @transaction else fail Refusal.no_transaction
  transaction.is_incomplete = false
  "OK"
}

// If the commit is refused, the transaction stays open, so that the steward can mend it.
fn Session.commit<E>(edit self, save: fn(Draft) fails Refusal | E) -> Text {
  claim if succeeds { @transaction is none } else { @has_transaction_of(old self) }
  claim @seen.has_forgotten_nothing(old @seen)

  edit transaction = @transaction else fail Refusal.no_transaction
  transaction.commit(edit @seen, save)
  reply = "OK {transaction.draft.size()}"
  @transaction = none
  reply
}

fn Session.rollback(edit self) -> Text {
  if @transaction is none { fail Refusal.no_transaction }
  @transaction = none
  "OK"
}
