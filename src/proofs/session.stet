part of session

// A line, and the committed plan when it arrived, which other stewards may have changed in any way.
pub data Turn { line: List<u8>, committed: Plan }

fn Session.take_turn(edit self, turn: Turn) {
  _ = @respond(turn.line, turn.committed, _ => {})
}

// Whether the line could show the steward that row again, or tell them of a conflict.
spec fn Turn.may_inform(self, show: Query) -> Bool {
  protocol.parse(@line) returns request
    and (request == :query(show) or request is :commit | :query(:fetch(_, _)))
}

// **No change is undone unseen.** A steward is shown a group, and then sends any lines that don't
// bring them up to date on it. If their commit changes that group, it was still as they saw it. If
// they were shown a change of their own, then that was made from the row that they replaced.
pub fn shown_group_is_not_lost(
  edit session: Session,
  name: Name,
  look: Turn,
  later: [Turn],
  edit state: State,
) {
  proved require protocol.parse(look.line) returns request and request == :query(:show_group(name))
  proved require not session.seen.is_full()  // Or else nothing is shown.
  proved require every turn in later { not turn.may_inform(:show_group(name)) }
  spec own = (old session).draft()?.groups.by_name.get(name)
  spec shown = own?.basis else :row(look.committed.groups.row(name))
  claim if state.plan.groups.row(name) != (old state).plan.groups.row(name) {
    shown == :row((old state).plan.groups.row(name))
  }

  session.take_turn(look)
  for turn in later {
    invariant session.seen.groups.by_name.get(name) is some(seen)
      and (seen.look is :due(_) or seen.sight?.basis() == :stale or seen.sight?.basis() == shown)
    invariant if session.draft()?.groups.by_name.get(name) is some(change) {
      change.basis is :stale or change.basis == shown
    }

    session.take_turn(turn)
  }

  if session.transaction is some(transaction) { state.commit(transaction.draft) }
}

// The same goes for a path.
pub fn shown_path_is_not_lost(
  edit session: Session,
  name: Name,
  look: Turn,
  later: [Turn],
  edit state: State,
) {
  proved require protocol.parse(look.line) returns request and request == :query(:show_path(name))
  proved require not session.seen.is_full()  // Or else nothing is shown.
  proved require every turn in later { not turn.may_inform(:show_path(name)) }
  spec own = (old session).draft()?.paths.by_name.get(name)
  spec shown = own?.basis else :row(look.committed.paths.row(name))
  claim if state.plan.paths.row(name) != (old state).plan.paths.row(name) {
    shown == :row((old state).plan.paths.row(name))
  }

  session.take_turn(look)
  for turn in later {
    invariant session.seen.paths.by_name.get(name) is some(seen)
      and (seen.look is :due(_) or seen.sight?.basis() == :stale or seen.sight?.basis() == shown)
    invariant if session.draft()?.paths.by_name.get(name) is some(change) {
      change.basis is :stale or change.basis == shown
    }

    session.take_turn(turn)
  }

  if session.transaction is some(transaction) { state.commit(transaction.draft) }
}

// **No confirmed plan forgets a SLOW.** One is accepted, and any lines follow in its transaction,
// even commits that are refused. Whatever plan the last commit meets, each group that's then on the
// path from that time on is one that the SLOW found there, and so slowed.
pub fn slow_misses_no_group(
  edit session: Session,
  terms: SlowTerms,
  line: Turn,
  later: [Turn],
  edit state: State,
) -> Bool {
  proved require protocol.parse(line.line) returns :change(:slow(asked)) and asked == terms
  claim if succeeds and result {
    (old session).draft() is some(before) and every name: Name {
      if terms.applies_to(state.plan.groups.row(name)) {
        terms.applies_to(before.groups.find(line.committed, name))
      }
    }
  }

  if not session.respond(line.line, line.committed, _ => {}).starts_with("OK ") { return false }
  spec noted = session.draft()?.slow_records.last()
  for turn in later {
    invariant noted is some(record) and session.draft()?.slow_records.has(record) == true

    _ = session.take_turn_on(turn, edit state)
    if session.transaction is none { return false }
  }

  transaction = session.transaction else return false
  state.commit(transaction.draft)
  true
}
