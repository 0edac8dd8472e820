// The rules in looks.stet and slow.stet span several requests. Each is claimed of a function that's
// never run, and that sends a session any lines that it's given.
part of session

// A line, and the committed plan when it arrived, which other stewards may have changed in any way.
pub data Turn { line: List<u8>, committed: Plan }

// Returns the reply. A commit is taken to be saved.
fn Session.take_turn(edit self, turn: Turn) -> Text {
  @respond(turn.line, turn.committed, _ => {})
}

// Returns the reply. `state` is what a commit meets, which may be newer than the turn's plan.
fn Session.take_turn_on(edit self, turn: Turn, edit state: State) -> Text {
  // A COMMIT that ends the transaction has saved it.
  claim if turn.asks(:commit) and (old self).draft() is some(draft) and @draft() is none {
    @seen.follows_commit(old @seen, draft)
      and draft.is_up_to_date((old state).plan)
      and draft.leads_to((old state).plan, state.plan)
  } else {
    identical(state, old state)
  }

  // One that doesn't is refused for just the rows that are out of date, if there are any.
  claim if turn.asks(:commit) and @draft() is some(after) and (old self).draft() is some(before) {
    if (old self).may_commit() and not before.is_up_to_date(state.plan) {
      any conflicts: Conflicts {
        before.has_conflicts(state.plan, conflicts)
          and @seen.follows_conflict(old @seen, conflicts)
          and after.follows_conflict(before, conflicts)
      }
    } else {
      identical(@seen, old @seen)
    }
  }

  claim if turn.asks(:commit) and (old self).draft() is none { identical(self, old self) }

  @respond(turn.line, turn.committed, draft => state.commit(draft))
}

spec fn Turn.asks(self, request: Request) -> Bool {
  protocol.parse(@line) returns parsed and parsed == request
}

spec fn Turn.is_fetch(self) -> Bool { protocol.parse(@line) returns :query(:fetch(_, _)) }
