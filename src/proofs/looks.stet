part of session

// Returns the reply. `state` is what a commit meets, which may be newer than the turn's plan.
fn Session.take_turn_on(edit self, turn: Turn, edit state: State) -> Text {
  @respond(turn.line, turn.committed, draft => state.commit(draft))
}

spec fn Turn.asks(self, request: Request) -> Bool {
  protocol.parse(@line) returns parsed and parsed == request
}

spec fn Turn.is_fetch(self) -> Bool { protocol.parse(@line) returns :query(:fetch(_, _)) }

// **A GROUP line only changes a group that its steward has seen as it is.** The line is accepted,
// and any others follow in its transaction, even looks. If the commit changes a committed group,
// that was as the steward's last look before the line had it.
pub fn unseen_group_is_not_replaced(
  edit session: Session,
  name: Name,
  line: Turn,
  later: [Turn],
  edit state: State,
) {
  proved require protocol.parse(line.line) returns :change(:set_group(named, _)) and named == name
  proved require every turn in later { not turn.asks(:commit) and not turn.asks(:rollback) }
  spec look = (old session).seen.groups.of(name).look
  spec before = (old state).plan.groups.row(name)
  claim if before is not none and state.plan.groups.row(name) != before { look == :saw(before) }

  if session.respond(line.line, line.committed, _ => {}) != "OK" { return }
  for turn in later {
    invariant session.draft()?.groups.by_name.get(name) is some(change)
      and (change.via is :blind_line
        or change.basis is :stale
        or (look is :saw(row) and change.basis == :row(row)))

    session.take_turn(turn)
  }

  if session.transaction is some(transaction) { state.commit(transaction.draft) }
}

// The same goes for a PATH line.
pub fn unseen_path_is_not_replaced(
  edit session: Session,
  name: Name,
  line: Turn,
  later: [Turn],
  edit state: State,
) {
  proved require protocol.parse(line.line) returns :change(:set_path(named, _)) and named == name
  proved require every turn in later { not turn.asks(:commit) and not turn.asks(:rollback) }
  spec look = (old session).seen.paths.of(name).look
  spec before = (old state).plan.paths.row(name)
  claim if before is not none and state.plan.paths.row(name) != before { look == :saw(before) }

  if session.respond(line.line, line.committed, _ => {}) != "OK" { return }
  for turn in later {
    invariant session.draft()?.paths.by_name.get(name) is some(change)
      and (change.via is :blind_line
        or change.basis is :stale
        or (look is :saw(row) and change.basis == :row(row)))

    session.take_turn(turn)
  }

  if session.transaction is some(transaction) { state.commit(transaction.draft) }
}

// **Nothing else passes for a look at a group.** Apart from FETCH, which is only tested, a look has
// the committed row that SHOW didn't hide, or else what the steward has just committed, by a line
// or on top of their last look.
pub fn look_at_group_is_real(edit session: Session, name: Name, turn: Turn, edit state: State) {
  spec earlier = (old session).seen.groups.of(name).look
  spec own = (old session).draft()?.groups.by_name.get(name)
  claim if session.seen.groups.of(name).look is :saw(row)
      and earlier != :saw(row)
      and not turn.is_fetch() {
    if turn.asks(:query(:show_group(name))) {
      row == turn.committed.groups.row(name) and own is none
    } else {
      turn.asks(:commit)
        and row == state.plan.groups.row(name)
        and own is some(change)
        and row == change.now
        and (change.via is not :other or earlier == :saw((old state).plan.groups.row(name)))
    }
  }

  _ = session.take_turn_on(turn, edit state)
}

// The same goes for a path.
pub fn look_at_path_is_real(edit session: Session, name: Name, turn: Turn, edit state: State) {
  spec earlier = (old session).seen.paths.of(name).look
  spec own = (old session).draft()?.paths.by_name.get(name)
  claim if session.seen.paths.of(name).look is :saw(row)
      and earlier != :saw(row)
      and not turn.is_fetch() {
    if turn.asks(:query(:show_path(name))) {
      row == turn.committed.paths.row(name) and own is none
    } else {
      turn.asks(:commit)
        and row == state.plan.paths.row(name)
        and own is some(change)
        and row == change.now
        and (change.via is not :other or earlier == :saw((old state).plan.paths.row(name)))
    }
  }

  _ = session.take_turn_on(turn, edit state)
}

// Whether the group needs a look, and any open change to it can't be committed.
spec fn Session.owes_look_at_group(self, name: Name) -> Bool {
  @seen.groups.of(name).look is :due(_)
    and @draft()?.groups.by_name.get(name)?.basis is none | some(:stale)
}

spec fn Session.owes_look_at_path(self, name: Name) -> Bool {
  @seen.paths.of(name).look is :due(_)
    and @draft()?.paths.by_name.get(name)?.basis is none | some(:stale)
}

// **Trying again never gets past a conflict.** From the conflict on, the steward owes the group a
// look, whatever they send but a SHOW of it or a FETCH. Until then, no commit that changes it is
// saved.
pub fn group_conflict_lasts(edit session: Session, name: Name, turn: Turn, edit state: State) {
  spec own = (old session).draft()?.groups.by_name.get(name)
  claim if turn.asks(:commit) and (old session).may_commit() and own is some(change) {
    change.is_up_to_date((old state).plan.groups.row(name)) or session.owes_look_at_group(name)
  }

  claim if (old session).owes_look_at_group(name) {
    (own is none or identical(state, old state))
      and (session.owes_look_at_group(name)
        or turn.asks(:query(:show_group(name)))
        or turn.is_fetch())
  }

  _ = session.take_turn_on(turn, edit state)
}

// The same goes for a path.
pub fn path_conflict_lasts(edit session: Session, name: Name, turn: Turn, edit state: State) {
  spec own = (old session).draft()?.paths.by_name.get(name)
  claim if turn.asks(:commit) and (old session).may_commit() and own is some(change) {
    change.is_up_to_date((old state).plan.paths.row(name)) or session.owes_look_at_path(name)
  }

  claim if (old session).owes_look_at_path(name) {
    (own is none or identical(state, old state))
      and (session.owes_look_at_path(name)
        or turn.asks(:query(:show_path(name)))
        or turn.is_fetch())
  }

  _ = session.take_turn_on(turn, edit state)
}
