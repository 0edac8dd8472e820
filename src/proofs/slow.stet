part of session

// **No confirmed plan forgets a SLOW.** One is accepted, and any lines follow in its transaction,
// even commits that are refused. Whatever plan the last commit meets, each group that's then on the
// path from that time on is one that the SLOW found there, and so slowed.
pub fn slow_misses_no_group(
  edit session: Session,
  terms: SlowTerms,
  line: Turn,
  later: [Turn],
  edit state: State,
) -> Bool {
  proved require protocol.parse(line.line) returns :change(:slow(asked)) and asked == terms
  claim if succeeds and result {
    (old session).draft() is some(before) and every name: Name {
      if terms.applies_to(state.plan.groups.row(name)) {
        terms.applies_to(before.groups.find(line.committed, name))
      }
    }
  }

  if not session.take_turn(line).starts_with("OK") { return false }
  spec noted = session.draft()?.slow_records.last()
  for turn in later {
    invariant noted is some(record) and session.draft()?.slow_records.has(record) == true

    _ = session.take_turn_on(turn, edit state)
    if session.transaction is none { return false }
  }

  transaction = session.transaction else return false
  state.commit(transaction.draft)
  true
}
