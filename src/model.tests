// Compares the replies to two stewards with a model that's written from the spec's words. It finds
// where a group may be by trying every way that the group could walk, and calls none of the code.
import ./office { Office }

type Id = Int where 0 <= it < 3
type Departure = Int where 0 <= it < 30
type Time = Int where 0 <= it < day_end
type People = Int where 1 <= it <= 4
type Slack = Int where 0 <= it <= 1
type Extra = Int where 1 <= it <= 3
type Steward = Int where 0 <= it <= 1

const day_end = 60  // Every window has closed by then.

data Leg { path: Id, longer: Slack, slack: Time }

data Party {
  size: People,
  departure: Time,
  break_at: Departure,
  out: (Leg, Leg),
  stay: Id,
  back: Leg,
}

fn Party.with_legs(self, change: fn(Leg) -> Leg) -> Party {
  Party { ..self, out: (change(@out.0), change(@out.1)), back: change(@back) }
}

// Drawn groups leave in the first half of the day, so that they often meet. Until a leg is slowed,
// it has at most a minute of slack, so that there are few walks to try.
fn Party.narrowed(self) -> Party {
  Party { ..self, departure: @departure % 30 }.with_legs(leg => Leg { ..leg, slack: leg.slack % 2 })
}

data World { capacities: Map<Int, Int> = Map(), parties: Map<Int, Party> = Map() }

fn time(minute: Int) -> Text { "2027-05-16T0{minute / 60}:{(minute % 60).zero_pad(2)}" }

// ## Walking

// Each stage's path, heading and range of minutes.
fn Party.stages(self) -> List<(Int?, Text, Int, Int)> {
  [@out.0.stage("OUT"), @out.1.stage("OUT"), (none, "STAY", @stay, @stay + 2), @back.stage("BACK")]
}

fn Leg.stage(self, heading: Str) -> (Int?, Text, Int, Int) {
  (@path, heading, 1 + @longer, 1 + @longer + @slack)
}

fn Party.windows(self) -> List<(Int, Int)> { [(0, @break_at + 12), (@break_at + 8, day_end)] }

// Returns every possible walk, as the path and the heading at each minute after the departure.
fn Party.walks(self) -> List<List<(Int?, Text)>> {
  var walks: List<List<(Int?, Text)>> = [[]]
  for (path, heading, fastest, slowest) in @stages() {
    var longer = List<List<(Int?, Text)>>()
    for walk in walks {
      for minutes in fastest..=slowest { longer.push(walk + List.filled(minutes, (path, heading))) }
    }

    walks = longer
  }

  walks
}

fn Party.is_permitted(self, departure: Int) -> Bool {
  walks = @walks()
  @windows().any(
    ((opens, closes)) => walks.all(walk => opens <= departure and departure + walk.size <= closes)
  )
}

// The groups that may be on each path at each minute: going OUT, coming BACK, and in TOTAL.
data Census { groups: Map<(Int, Int, Text), Set<Int>> = Map() }

fn World.census(self) -> Census {
  var census = Census {}
  for id, party in @parties {
    for walk in party.walks() {
      for elapsed, (place, heading) in walk {
        path = place else continue
        for column in [heading, "TOTAL"] {
          census.groups.get_or_insert((path, party.departure + elapsed, column), Set()).add(id)
        }
      }
    }
  }

  census
}

fn Census.at(self, path: Int, minute: Int, column: Str = "TOTAL") -> List<Int> {
  @groups.get((path, minute, column))?.keys() else []
}

fn World.people(self, ids: [Int]) -> Int { ids.sum(id => @parties[id].size) }

fn World.capacity(self, path: Int) -> Int { @capacities.get(path) else 0 }

// ## The rows that cursors should give

fn Party.line(self, id: Int) -> Text {
  windows = @windows().map(((opens, closes)) => "{time(opens)}/{time(closes)}").join(" ")
  words = @stages().map(((path, _, fastest, slowest)) => if path is some(p) {
    "p{p}:{fastest}-{slowest}"
  } else {
    "STAY {fastest}-{slowest} BACK"
  })

  "GROUP g{id} {@size} DEPART {time(@departure)} WINDOWS {windows} OUT {words.join(" ")}"
}

fn World.lines(self) -> List<Text> {
  @capacities.map((id, capacity) => "PATH p{id} {capacity}").sorted()
    + @parties.map((id, party) => party.line(id)).sorted()
}

fn World.occupancy(self, path: Int) -> List<Text> {
  census = @census()
  List.filled_by(day_end, minute => {
    counts =
      ["OUT", "BACK", "TOTAL"].map(column => "{column} {@people(census.at(path, minute, column))}")
    "MINUTE {time(minute)} {counts.join(" ")} CAPACITY {@capacity(path)}"
  })
}

// Returns the first and last of each run of minutes that pass the test.
fn runs(passes: fn(Int) -> Bool) -> List<(Int, Int)> {
  var found = List<(Int, Int)>()
  for minute in 0..day_end {
    if not passes(minute) { continue }
    if edit found.last() is some(run) and run.1 == minute - 1 {
      run.1 = minute
    } else {
      found.push((minute, minute))
    }
  }

  found
}

fn World.bottlenecks(self) -> List<Text> {
  census = @census()
  var rows = List<Text>()
  for path in 0..3 {
    for (first, last) in runs(minute => @people(census.at(path, minute)) > @capacity(path)) {
      var peak = 0, ids = Set<Int>()
      for minute in first..=last {
        peak = max(peak, @people(census.at(path, minute)))
        ids.extend(census.at(path, minute))
      }

      rows.push(
        "BOTTLENECK p{path} {time(first)}/{time(last + 1)} PEAK {peak} CAPACITY {@capacity(path)}"
      )
      for id in ids.keys().sorted() { rows.push("CONTRIBUTOR g{id} {@parties[id].size}") }
    }
  }

  rows
}

// Moves the group to each minute of the day in turn, and looks for it in a crowd that's too large.
fn World.fitting_runs(self, id: Int, party: Party) -> List<(Int, Int)> {
  var others = copy self
  _ = others.parties.swap_remove(id)
  census = others.census()
  walks = party.walks()
  runs(departure => {
    party.is_permitted(departure) and walks.all(walk => every elapsed, (place, _) in walk {
      if place is some(path) {
        @people(census.at(path, departure + elapsed)) + party.size <= @capacity(path)
      }
    })
  })
}

fn World.alternatives(self, id: Int) -> List<Text> {
  party = @parties[id]
  fitting = @fitting_runs(id, party)
  offers = fitting.map(
    ((first, last)) => (party.departure.clamp(first, last) - party.departure, first, last)
  )
  offers
    .sorted_by(offer => offer.0.abs())
    .map(
      ((
        shift,
        first,
        last,
      )) => "ALTERNATIVE {time(party.departure + shift)} SHIFT {if shift > 0 { "+" } else { "" }}{shift} "
        + "EARLIEST {time(first)} LATEST {time(last)}"
    )
}

fn World.changes(self, committed: World) -> List<Text> {
  var rows = List<Text>()
  for id in 0..3 {
    if @capacities.get(id) == committed.capacities.get(id) { continue }
    rows.push(if @capacities.has(id) { "PATH p{id} {@capacity(id)}" } else { "DROP PATH p{id}" })
  }

  for id in Set.of(@parties.keys() + committed.parties.keys()).keys().sorted() {
    match (committed.parties.get(id), @parties.get(id)) {
      (some(was), some(now)) if Party { ..was, departure: now.departure } == now => {
        shift = now.departure - was.departure
        times = "FROM {time(was.departure)} TO {time(now.departure)}"
        if shift > 0 { rows.push("MOVED g{id} {times} SHIFT +{shift}") }
        if shift < 0 { rows.push("MOVED g{id} {times} SHIFT {shift}") }
      }
      (_, some(now)) => rows.push(now.line(id))
      (_, none) => rows.push("DROP GROUP g{id}")
    }
  }

  rows
}

// ## Replanning

data Replan { earliest: Departure, spreads: Bool, kept: Id? }

fn Replan.line(self) -> Text {
  keep = if @kept is some(id) { " KEEP g{id}" } else { "" }
  "REPLAN FROM {time(@earliest)}{if @spreads { " SPREAD" } else { "" }}{keep}"
}

fn Replan.holds(self, id: Int, party: Party) -> Bool {
  party.departure < @earliest or (@kept is some(kept) and kept == id)
}

fn World.fitting(self, id: Int, party: Party, earliest: Int) -> List<Int> {
  @fitting_runs(id, party)
    .flat_map(((first, last)) => List.filled_by(last - first + 1, i => first + i))
    .filter(departure => departure >= earliest)
}

// Returns the reply, and the plan after it.
fn World.replanned(self, replan: Replan) -> (Text, World) {
  if replan.kept is some(id) and not @parties.has(id) { return ("ERR missing group g{id}", self) }
  var placed = copy self
  placed.parties.retain((id, party) => replan.holds(id, party))
  if placed.bottlenecks().first() is some(row) {
    return (row.replace("BOTTLENECK", "ERR crowded"), self)
  }

  in_turn = @parties.keys().sorted_by(id => (@parties[id].departure, "g{id}"))
  for step in (if replan.spreads { 2 } else { 1 })..=2 {
    for id in in_turn.filter(each => not placed.parties.has(each)) {
      party = @parties[id]
      fitting = placed.fitting(id, party, replan.earliest)
      departure = fitting.min_by(each => ((each - party.departure).abs(), each)) else continue
      if step == 2 or departure == party.departure {
        placed.parties[id] = Party { ..party, departure }
      }
    }
  }

  stuck = in_turn.filter(id => not placed.parties.has(id)).map(id => "group g{id}").sorted()
  if not stuck.is_empty() { return ("ERR stuck {stuck.join(" ")}", self) }
  moves = @parties.map((id, party) => (placed.parties[id].departure - party.departure).abs())
  ("OK {moves.count(minutes => minutes > 0)} WORST {moves.max() else 0}", placed)
}

test "a replan is the model's, holds what it should, and moves no group further than it must" (
  widths: [People; 3],
  parties: List<Party>,
  replans: [Replan; 3],
) {
  var before = World {}
  for id, width in widths { before.capacities[id] = 2 * width + 1 }
  for id, party in parties.first_items(12).map(each => each.narrowed()) {
    if party.is_permitted(party.departure) { before.parties[id] = party }
  }

  for replan in replans {
    var office = Office()
    office.run(["BEGIN"])
    for line in before.lines() { office.run([line]) }
    (reply, after) = before.replanned(replan)
    expect office.send(replan.line()) == reply
    expect office.rows("PATHS") + office.rows("GROUPS") == after.lines()
    expect reply.starts_with("ERR") or after.bottlenecks().is_empty()
    for id, party in before.parties {
      departure = after.parties[id].departure
      if departure == party.departure { continue }
      expect not replan.holds(id, party) and departure >= replan.earliest
      for other in after.fitting(id, party, replan.earliest) {
        expect (other - party.departure).abs() >= (departure - party.departure).abs()
      }
    }
  }
}

test "a replan of groups that share a route is the model's, though many of them are stuck" (
  widths: [People; 3],
  first: Party,
  others: [(People, Departure, Slack, Slack); 16],
  replan: Replan,
) {
  var before = World {}
  for id, width in widths { before.capacities[id] = width + 1 }
  for id, (size, departure, later, longer) in others {
    party = Party { ..first.narrowed(), size, departure, break_at: 20 * later, stay: longer }
    if party.is_permitted(departure) { before.parties[id] = party }
  }

  var office = Office()
  office.run(["BEGIN"])
  for line in before.lines() { office.run([line]) }
  from_the_start = Replan { ..replan, earliest: 0 }
  expect office.send(from_the_start.line()) == before.replanned(from_the_start).0
}

// ## Slow walking

// Returns the reply, and the plan after it.
fn World.slowed(self, path: Int, minutes: Int, earliest: Int) -> (Text, World) {
  if not @capacities.has(path) { return ("ERR missing path p{path}", self) }
  var after = copy self
  for id, party in @parties {
    if party.departure < earliest { continue }
    after.parties[id] = party.with_legs(leg => if leg.path == path {
      Leg { ..leg, slack: leg.slack + minutes }
    } else {
      leg
    })
  }

  late = after.parties.filter((_, party) => not party.is_permitted(party.departure)).keys()
  if not late.is_empty() {
    return ("ERR window {late.map(id => "group g{id}").sorted().join(" ")}", self)
  }

  ("OK {@parties.count((id, party) => after.parties[id] != party)}", after)
}

// ## Transactions

data Pending {
  // What a steward has changed, as each row was then committed and as it is now.
  paths: Map<Int, (Int?, Int?)> = Map(),
  parties: Map<Int, (Party?, Party?)> = Map(),
  // The committed rows as the steward knew them at each change, which all have to be so still.
  assumed_paths: List<(Int, Int?)> = [],
  assumed_parties: List<(Int, Party?)> = [],
  at_begin: World = World {},
  // The rows that the transaction has a line for, and those with no look before such a line.
  path_lines: Set<Int> = Set(),
  party_lines: Set<Int> = Set(),
  unseen_paths: Set<Int> = Set(),
  unseen_parties: Set<Int> = Set(),
  // The path and the time of each SLOW that was accepted, and the groups that it slowed.
  slowings: List<(Int, Int, List<Int>)> = [],
  // The committed rows behind each that the steward was last shown. Their own change has all that
  // it assumed.
  shown_paths: Map<Int, List<Int?>> = Map(),
  shown_parties: Map<Int, List<Party?>> = Map(),
  // The rows that were in a conflict, and haven't been looked at since.
  warned_paths: Set<Int> = Set(),
  warned_parties: Set<Int> = Set(),
  // Each row at the steward's last look.
  looked_paths: Map<Int, Int?> = Map(),
  looked_parties: Map<Int, Party?> = Map(),
}

fn Pending.over(self, committed: World) -> World {
  var world = copy committed
  for id, (_, now) in @paths {
    if now is some(capacity) {
      world.capacities[id] = capacity
    } else {
      _ = world.capacities.swap_remove(id)
    }
  }

  for id, (_, now) in @parties {
    if now is some(party) { world.parties[id] = party } else { _ = world.parties.swap_remove(id) }
  }

  world
}

fn Pending.set_path(edit self, committed: World, id: Int, capacity: Int?) -> Text {
  known: List<Int?> = @shown_paths.get(id) else [@at_begin.capacities.get(id)]
  for row in known { @assumed_paths.push_unique((id, row)) }
  looked = if @looked_paths.has(id) { @looked_paths[id] } else { @at_begin.capacities.get(id) }
  @assumed_paths.push_unique((id, looked))
  @paths.get_or_insert(id, (committed.capacities.get(id), none)).1 = capacity
  "OK"
}

// A steward who hasn't looked at the group is taken to know it as it is in `unseen`.
fn Pending.set_party(edit self, committed: World, id: Int, party: Party?, unseen: World) -> Text {
  known: List<Party?> = @shown_parties.get(id) else [unseen.parties.get(id)]
  for row in known { @assumed_parties.push_unique((id, row)) }
  looked = if @looked_parties.has(id) { @looked_parties[id] } else { unseen.parties.get(id) }
  @assumed_parties.push_unique((id, looked))
  @parties.get_or_insert(id, (committed.parties.get(id), none)).1 = party
  "OK"
}

// Each group that differs counts as a SHIFT, which builds on the latest committed row.
fn Pending.shift_to(edit self, committed: World, after: World) {
  before = @over(committed)
  for id, party in after.parties {
    if party != before.parties[id] { _ = @set_party(committed, id, party, unseen: committed) }
  }
}

fn Pending.see_path(edit self, committed: World, id: Int) {
  @shown_paths[id] = @assumed_paths.filter(each => each.0 == id).map(each => each.1)
  @shown_paths[id].push(committed.capacities.get(id))
  if @paths.has(id) {
    @shown_paths[id].push(@paths[id].0)
  } else {
    _ = @warned_paths.swap_remove(id)
    @looked_paths[id] = committed.capacities.get(id)
  }
}

fn Pending.see_party(edit self, committed: World, id: Int) {
  @shown_parties[id] = @assumed_parties.filter(each => each.0 == id).map(each => each.1)
  @shown_parties[id].push(committed.parties.get(id))
  if @parties.has(id) {
    @shown_parties[id].push(@parties[id].0)
  } else {
    _ = @warned_parties.swap_remove(id)
    @looked_parties[id] = committed.parties.get(id)
  }
}

fn Pending.begin_again(edit self, committed: World) -> Text {
  self = Pending {
    ..self,
    paths: Map(),
    parties: Map(),
    assumed_paths: [],
    assumed_parties: [],
    at_begin: committed,
    path_lines: Set(),
    party_lines: Set(),
    unseen_paths: Set(),
    unseen_parties: Set(),
    slowings: [],
  }

  "OK"
}

fn Pending.commit(edit self, edit committed: World) -> Text {
  var paths = List<Text>(), groups = List<Text>()
  for id, (was, _) in @paths {
    row = committed.capacities.get(id)
    replaces_unseen = @unseen_paths.has(id) and row is not none and @paths[id].1 != row
    if was != row
        or replaces_unseen
        or @warned_paths.has(id)
        or @assumed_paths.any(each => each.0 == id and each.1 != row) {
      @warned_paths.add(id)
      paths.push("path p{id}")
    }
  }

  for id, (was, _) in @parties {
    row = committed.parties.get(id)
    replaces_unseen = @unseen_parties.has(id) and row is not none and @parties[id].1 != row
    if was != row
        or replaces_unseen
        or @warned_parties.has(id)
        or @assumed_parties.any(each => each.0 == id and each.1 != row) {
      @warned_parties.add(id)
      groups.push("group g{id}")
    }
  }

  conflicts = paths.sorted() + groups.sorted()
  if not conflicts.is_empty() { return "ERR conflict {conflicts.join(" ")}" }
  missed = @over(committed).parties.filter(
    (id, party) => @slowings.any(
      ((path, earliest, ids)) => party.departure >= earliest
        and party.stages().any(stage => stage.0 == path)
        and not ids.has(id)
    )
  )
  if not missed.is_empty() {
    return "ERR unslowed {missed.map((id, _) => "group g{id}").sorted().join(" ")}"
  }

  if not @over(committed).bottlenecks().is_empty() { return "ERR crowded" }
  committed = @over(committed)
  for id, (_, now) in @paths {
    if @shown_paths.has(id) { @shown_paths[id] = [now] }
    if @looked_paths.has(id) or @path_lines.has(id) { @looked_paths[id] = now }
  }

  for id, (_, now) in @parties {
    if @shown_parties.has(id) { @shown_parties[id] = [now] }
    if @looked_parties.has(id) or @party_lines.has(id) { @looked_parties[id] = now }
  }

  @begin_again(committed)
}

type Action =
  | path(Id, People, People)
  | drop_path(Id)
  | group(Id, Party)
  | drop_group(Id)
  | move(Id, Departure)
  | replan(Replan)
  | slow(Id, Extra, Departure)
  | commit
  | rollback

fn Action.line(self) -> Text {
  match self {
    :path(id, a, b) => "PATH p{id} {a + b}"
    :drop_path(id) => "DROP PATH p{id}"
    :group(id, party) => party.line(id)
    :drop_group(id) => "DROP GROUP g{id}"
    :move(id, departure) => "MOVE g{id} {time(departure)}"
    :replan(replan) => replan.line()
    :slow(path, minutes, earliest) => "SLOW p{path} {minutes} FROM {time(earliest)}"
    :commit => "COMMIT"
    :rollback => "ROLLBACK"
  }
}

// Returns how the reply should start.
fn Pending.act(edit self, edit committed: World, action: Action) -> Text {
  seen = @over(committed)
  match action {
    :path(id, a, b) => {
      @path_lines.add(id)
      if not @looked_paths.has(id) { @unseen_paths.add(id) }
      @set_path(committed, id, a + b)
    }
    :drop_path(id) => if seen.capacities.has(id) {
      @set_path(committed, id, none)
    } else {
      "ERR missing path"
    }
    :group(id, party) => {
      if not party.is_permitted(party.departure) { return "ERR window" }
      if [party.out.0, party.out.1, party.back].any(leg => not seen.capacities.has(leg.path)) {
        return "ERR missing path"
      }

      @party_lines.add(id)
      if not @looked_parties.has(id) { @unseen_parties.add(id) }
      @set_party(committed, id, party, @at_begin)
    }
    :drop_group(id) => if seen.parties.has(id) {
      @set_party(committed, id, none, @at_begin)
    } else {
      "ERR missing group"
    }
    :move(id, departure) => {
      party = seen.parties.get(id) else return "ERR missing group"
      if not party.is_permitted(departure) { return "ERR window" }
      @set_party(committed, id, Party { ..party, departure }, @at_begin)
    }
    :replan(replan) => {
      (reply, after) = seen.replanned(replan)
      @shift_to(committed, after)
      reply
    }
    :slow(path, minutes, earliest) => {
      (reply, after) = seen.slowed(path, minutes, earliest)
      ids = seen.parties.filter((id, party) => after.parties[id] != party).keys()
      if reply.starts_with("OK") { @slowings.push((path, earliest, ids)) }
      @shift_to(committed, after)
      reply
    }
    :commit => @commit(edit committed)
    :rollback => @begin_again(committed)
  }
}

test "every reply to two stewards is the model's" (
  parties: (Party, Party, Party),
  steps: List<(Steward, Action, Bool)>,
  looked_at: Id,
) {
  opening: List<Action> = [
    :path(0, 2, 2),
    :path(1, 2, 3),
    :path(2, 3, 3),
    :commit,
    :group(0, parties.0),
    :group(1, parties.1),
    :group(2, parties.2),
    :commit,
  ]
  var script = opening.map(action => (Steward(0), action))
  for (who, action, commits) in steps {
    script.push((who, action))
    if commits { script.push((who, :commit)) }
  }

  for edit step in script {
    if edit step.1 is :group(_, party) { party = party.narrowed() }
  }

  var office = Office(), committed = World {}, pending = [Pending {}, Pending {}]
  for who in 0..2 { office.run(["BEGIN"], "{who}") }
  for (who, action) in script {
    steward = "{who}"
    expected = pending[who].act(edit committed, action)
    reply = office.send(action.line(), steward)
    expect reply.first_bytes(expected.size) == expected
    if reply.starts_with("ERR conflict")
        or reply.starts_with("ERR unslowed")
        or action is :replan(_) | :slow(_, _, _) {
      expect reply == expected
    }

    has_ended = expected == "OK" and action is :commit | :rollback
    office.run([if has_ended { "BEGIN" } else { "RESUME" }], steward)

    seen = pending[who].over(committed)
    expect office.rows("PATHS", steward) + office.rows("GROUPS", steward) == seen.lines()
    for id, _ in seen.capacities { pending[who].see_path(committed, id) }
    for id, _ in seen.parties { pending[who].see_party(committed, id) }
    expect office.rows("PATHS", "reader") + office.rows("GROUPS", "reader") == committed.lines()
    expect office.rows("BOTTLENECKS", steward) == seen.bottlenecks()
    expect office.rows("CHANGES", steward) == seen.changes(committed)
    if seen.parties.has(looked_at) {
      expect office.rows("ALTERNATIVES g{looked_at}", steward) == seen.alternatives(looked_at)
    }

    if seen.capacities.has(looked_at) {
      expect office.rows("OCCUPANCY p{looked_at} {time(0)}/{time(day_end)}", steward)
        == seen.occupancy(looked_at)
    }
  }
}
