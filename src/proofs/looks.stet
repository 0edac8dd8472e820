// The rules on looks and conflicts. Each holds for any path or group.
part of session

// **No change is undone unseen.** A steward is shown a row, and then sends any lines that don't
// bring them up to date on it. If their commit changes that row, it was still as they saw it. If
// they were shown a change of their own, then that was made from the row that they replaced.
pub fn shown_row_is_not_lost(
  edit session: Session,
  row: RowName,
  show: Turn,
  later: [Turn],
  edit state: State,
) {
  proved require show.is_show(row)
  proved require not session.seen.is_full()  // Or else nothing is shown.
  proved require every turn in later {
    not (turn.is_show(row) or turn.is_fetch() or turn.asks(:commit))
  }

  spec shown = (old session).change_to(row)?.basis else :row(row.value_in(show.committed))
  spec before = row.value_in((old state).plan)
  claim if row.value_in(state.plan) != before { shown == :row(before) }

  _ = session.take_turn(show)
  for turn in later {
    invariant session.memory_of(row).look is :due(_)
      or (session.memory_of(row).sight?.basis() is some(basis)
        and (basis is :stale or basis == shown))
    invariant if session.change_to(row) is some(change) {
      change.basis is :stale or change.basis == shown
    }

    _ = session.take_turn(turn)
  }

  if session.transaction is some(transaction) { state.commit(transaction.draft) }
}

// **A line only changes a row that its steward has seen as it is.** The line is accepted, and any
// others follow in its transaction, even looks. If the commit changes a committed row, that was as
// the steward's last look before the line had it.
pub fn unseen_row_is_not_replaced(
  edit session: Session,
  row: RowName,
  line: Turn,
  later: [Turn],
  edit state: State,
) {
  proved require line.is_line_for(row)
  proved require every turn in later { not turn.asks(:commit) and not turn.asks(:rollback) }
  spec look = (old session).memory_of(row).look
  spec before = row.value_in((old state).plan)
  claim if before is not none and row.value_in(state.plan) != before { look == :saw(before) }

  if not session.take_turn(line).starts_with("OK") { return }
  prove session.change_to(row) is not none
  for turn in later {
    invariant session.change_to(row) is some(change)
      and (change.via is :blind_line
        or change.basis is :stale
        or (look is :saw(value) and change.basis == :row(value)))

    _ = session.take_turn(turn)
  }

  if session.transaction is some(transaction) { state.commit(transaction.draft) }
}

// **Nothing else passes for a look.** Apart from FETCH, which is only tested, a look has the
// committed row that SHOW didn't hide, or else what the steward has just committed, by a line or on
// top of their last look.
pub fn look_is_real(edit session: Session, row: RowName, turn: Turn, edit state: State) {
  spec earlier = (old session).memory_of(row).look
  spec own = (old session).change_to(row)
  claim if session.memory_of(row).look is :saw(value)
      and earlier != :saw(value)
      and not turn.is_fetch() {
    if turn.is_show(row) {
      value == row.value_in(turn.committed) and own is none
    } else {
      turn.asks(:commit)
        and value == row.value_in(state.plan)
        and own is some(change)
        and value == change.now
        and (change.via is not :other or earlier == :saw(row.value_in((old state).plan)))
    }
  }

  _ = session.take_turn_on(turn, edit state)
}

// Whether the row needs a look, and any open change to it can't be committed.
spec fn Session.owes_look_at(self, row: RowName) -> Bool {
  @memory_of(row).look is :due(_) and @change_to(row)?.basis is none | some(:stale)
}

// **Trying again never gets past a conflict.** From the conflict on, the steward owes the row a
// look, whatever they send but a SHOW of it or a FETCH. Until then, no commit that changes it is
// saved.
pub fn conflict_lasts(edit session: Session, row: RowName, turn: Turn, edit state: State) {
  spec own = (old session).change_to(row)
  claim if turn.asks(:commit) and (old session).may_commit() and own is some(change) {
    change.is_up_to_date(row.value_in((old state).plan)) or session.owes_look_at(row)
  }

  claim if (old session).owes_look_at(row) {
    (own is none or identical(state, old state))
      and (session.owes_look_at(row) or turn.is_show(row) or turn.is_fetch())
  }

  _ = session.take_turn_on(turn, edit state)
  spec owed = (old session).owes_look_at(row)
  prove if owed and turn.asks(:commit) and session.draft() is none { own is none }
  prove if owed and turn.asks(:commit) { session.owes_look_at(row) }
  prove if owed and protocol.parse(turn.line) returns :change(_) { session.owes_look_at(row) }
  prove if owed and protocol.parse(turn.line) returns :query(_) {
    session.owes_look_at(row) or turn.is_show(row) or turn.is_fetch()
  }
}
