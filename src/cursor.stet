// A cursor lists rows about the plan as the session saw it when the cursor was declared. It works
// them out as they're fetched, since there may be very many.
import ./alternatives { Alternative, alternatives_in, fits_in }
import ./contributors { Visitor, may_be_in }
import ./crowding { Jam }
import ./difference { Difference, differences }
import ./draft { Draft }
import ./group { Group }
import ./knowledge { Basis, Sight }
import ./minute { Minute }
import ./occupancy { Occupancy }
import ./plan { Plan, others_are_alike, stays_safe }
import ./protocol { FetchCount, Subject }
import ./row { Row }
import ./survey { Bottleneck, Survey, is_reported }
import ./units { Capacity, Name }

part proofs/cursor

pub type Cursor {
  source: Source,
  pub readonly question: ProofOnly<Question>,
  pub readonly given: ProofOnly<List<Row>> = proof_only([]),  // every row so far
}
  claim @source.has_given(@given, @question)

// What was declared. `plan` is the committed one with the session's changes.
pub data Question { subject: Subject, plan: Plan, committed: Plan }

type Source =
  | paths(Listing<Capacity>)
  | groups(Listing<Group>)
  | occupancy(Timeline)
  | bottlenecks(Report)
  | alternatives(Offers)
  | changes(left: List<Difference>)  // reversed, so its next item is its last

pub spec fn Cursor.is_new(self, subject: Subject, draft: Draft, committed: Plan) -> Bool {
  @question.subject == subject
    and identical(@question.committed, committed)
    and draft.leads_to(committed, @question.plan)
    and @given.is_empty()
}

pub fn Cursor.new(subject: Subject, draft: Draft, committed: Plan) -> Cursor {
  claim if succeeds { result.is_new(subject, draft, committed) }

  plan = draft.applied_to(committed)
  spec question = Question { subject, plan, committed }
  source: Source = match subject {
    :paths => :paths(Listing {
      plan,
      changed: Map.of(
        draft.paths.by_name.keys(),
        name => (name, draft.paths.sight(committed, name)),
      ),
    })
    :groups => :groups(Listing {
      plan,
      changed: Map.of(
        draft.groups.by_name.keys(),
        name => (name, draft.groups.sight(committed, name)),
      ),
    })
    :occupancy(path, period) => :occupancy(Timeline {
      capacity: draft.paths.existing(committed, path),
      occupancy: Occupancy(plan, path),
      next: period.opens,
      until: period.closes,
    })
    :bottlenecks => {
      at_risk = draft.paths_at_risk()

      // The committed plan is safe, so only the paths that the draft puts at risk can have any.
      prove every path: Name {
        if committed.is_safe() and not at_risk.has(path) { plan.is_safe_on(path) }
      } by {
        stays_safe(committed, plan, path)
      }

      :bottlenecks(Report { survey: Survey(plan, at_risk) })
    }
    :alternatives(name) => :alternatives(Offers {
      all: alternatives_in(plan, name, draft.groups.existing(committed, name)),
    })
    :changes => :changes(differences(draft, committed).reversed())
  }

  Cursor { source, question: proof_only(question) }
}

pub spec fn Cursor.has_fetched(self, before: Cursor, rows: [Row], count: Int) -> Bool {
  identical(@question, before.question)
    and @given == before.given + rows
    and rows.size <= count
    and (rows.size == count or @source.has_given_all(@given, @question))
}

// Returns the next rows. There are fewer than `count` only at the end.
pub fn Cursor.fetch(edit self, count: FetchCount) -> List<Row> {
  claim if succeeds { @has_fetched(old self, result, count) }

  var rows = List<Row>()
  while rows.size < count { rows.push(@next_row() else break) }
  rows
}

fn Cursor.next_row(edit self) -> Row? {
  claim identical(@question, old @question)
  claim if succeeds {
    if result is some(row) {
      @given == old @given + [row]
    } else {
      @given == old @given and @source.has_given_all(@given, @question)
    }
  }

  row = try match edit @source {
    :paths(listing) => next_path(edit listing)
    :groups(listing) => next_group(edit listing)
    :occupancy(timeline) => timeline.next_row()
    :bottlenecks(report) => report.next_row(@given)
    :alternatives(offers) => offers.next_row()
    :changes(left) => left.pop().map(next => Row.difference(next))
  }

  @given = proof_only(@given + [row])
  row
}

// **Every row that's given is right.** The rows of PATHS, GROUPS and CHANGES are only tested.
spec fn Source.has_given(self, rows: [Row], question: Question) -> Bool {
  match question.subject {
    :paths => self is :paths(_)
    :groups => self is :groups(_)
    :changes => self is :changes(_)
    :occupancy(path, period) => self is :occupancy(timeline)
      and timeline.is_about(question.plan, path)
      and timeline.next == period.opens + rows.size
      and timeline.next <= timeline.until
      and timeline.until == period.closes
      and every i, row in rows { shows_minute(row, question.plan, path, period.opens + i) }
    :bottlenecks =>
      self is :bottlenecks(report) and report.is_about(question) and report.has_given(rows)
    :alternatives(name) => self is :alternatives(offers)
      and offers.are_for(question.plan, name)
      and offers.has_given(rows)
  }
}

// **By the end, no row has been left out.**
spec fn Source.has_given_all(self, rows: [Row], question: Question) -> Bool {
  match question.subject {
    :paths | :groups | :changes => true
    :occupancy(_, period) => rows.size == period.closes - period.opens
    :alternatives(name) => every departure: Minute {
      is_offered(rows, departure) == fits_in(question.plan, name, departure)
    }
    :bottlenecks => self is :bottlenecks(report)
      and rows == bottleneck_rows(report.survey.found)
      and are_all_bottlenecks(report.survey.found, question)
  }
}

// ## Paths and groups

// The place in a table, which is listed in the order of its names. `changed` has the sight of each
// row that the session has changed, and any other row is the committed one.
type Listing<T> { plan: Plan, changed: Map<Name, Sight<T>>, last: Name? = none }

fn next_path(edit listing: Listing<Capacity>) -> Row? {
  [(name, capacity)] =
    listing.plan.paths.all().after(listing.last).limit(1).to_list() else return none
  listing.last = name
  :path(name, capacity, listing.changed.get(name) else :clear(capacity))
}

fn next_group(edit listing: Listing<Group>) -> Row? {
  [(name, group)] =
    listing.plan.groups.all().after(listing.last).limit(1).to_list() else return none
  listing.last = name
  :group(name, group, listing.changed.get(name) else :clear(group))
}

// ## Occupancy

type Timeline { occupancy: Occupancy, capacity: Capacity, next: Minute, until: Minute }

fn Timeline.next_row(edit self) -> Row? {
  now = @next
  if now >= @until { return none }
  @next += 1
  :minute(now, @occupancy.at(now), @capacity)
}

spec fn Timeline.is_about(self, plan: Plan, path: Name) -> Bool {
  @occupancy.is_of(plan, path) and plan.paths.row(path) == @capacity
}

spec fn shows_minute(row: Row, plan: Plan, path: Name, minute: Int) -> Bool {
  row is :minute(at, count, capacity)
    and at == minute
    and count.is_exact(plan, path, minute)
    and plan.paths.row(path) == capacity
}

// ## Bottlenecks

// `contributors_left` is reversed, so its next item is its last.
type Report { survey: Survey, contributors_left: List<Visitor> = [] }

fn Report.next_row(edit self, given: ProofOnly<List<Row>>) -> Row? {
  proved require @has_given(given)
  claim identical(@survey.plan, old @survey.plan) and identical(@survey.paths, old @survey.paths)
  claim if succeeds and result is some(row) { @has_given(given + [row]) } else { @has_given(given) }
  claim if succeeds and result is none { @contributors_left.is_empty() and @survey.is_complete() }

  if @contributors_left.pop() is some(group) { return :contributor(group.name, group.size) }
  next = try @survey.next()
  @contributors_left = next.contributors.reversed()
  :bottleneck(next.path, next.jam, next.capacity)
}

spec fn Report.is_about(self, question: Question) -> Bool {
  identical(@survey.plan, question.plan) and every path: Name {
    if question.committed.is_safe() { @survey.paths.has(path) or question.plan.is_safe_on(path) }
  }
}

spec fn Report.has_given(self, rows: [Row]) -> Bool {
  rows + contributor_rows(@contributors_left.reversed()) == bottleneck_rows(@survey.found)
}

// Each bottleneck has a row, which is followed by one for each group that may be in it.
spec fn bottleneck_rows(found: [Bottleneck]) -> [Row] {
  found.flat_map(
    each => [Row.bottleneck(each.path, each.jam, each.capacity)]
      + contributor_rows(each.contributors)
  )
}

spec fn contributor_rows(groups: [Visitor]) -> [Row] {
  groups.map(group => Row.contributor(group.name, group.size))
}

// Whether each is exact, and they cover every minute at which any path is over its capacity.
spec fn are_all_bottlenecks(found: [Bottleneck], question: Question) -> Bool {
  (every each in found { each.is_exact(question.plan) }) and every path: Name {
    every minute: Int {
      if question.committed.is_safe() and question.plan.is_overfull(path, minute) {
        is_reported(found, path, minute)
      }
    }
  }
}

// ## Alternatives

type Offers { all: List<Alternative>, next: Size = 0 }

fn Offers.next_row(edit self) -> Row? {
  offer = try @all.get(@next)
  @next += 1
  :alternative(offer)
}

spec fn Offers.are_for(self, plan: Plan, name: Name) -> Bool {
  plan.groups.row(name) is some(group)
    and (every offer in @all { offer.is_counted_from(group.departure) })
    and every departure: Minute {
      (any offer in @all { offer.departures.has(departure) }) == fits_in(plan, name, departure)
    }
}

spec fn Offers.has_given(self, rows: [Row]) -> Bool {
  rows.size == @next
    and @next <= @all.size
    and every i, row in rows { row == :alternative(@all[i]) }
}

pub spec fn is_offered(rows: [Row], departure: Minute) -> Bool {
  any row in rows {
    row is :alternative(offer) and offer.departures.has(departure)
  }
}
