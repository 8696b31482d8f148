// These tests break each rule in `State.rules` on purpose. The mutations never do, so nothing else
// would notice if a rule were weakened or removed.

import ../share/terms { Scratcher }
import ./contest { FirstRound, Scratch, in_final, in_first_round, without }

fn hosted_by(host_id: Str, code: Str = "FAIR") -> Cookoff {
  Cookoff { host_id, code, details: Details { title: "Fair" } }
}

fn entry(name: Str = "Red", table: Table = :a) -> Entry { Entry { dish: Dish { name }, table } }

fn vote(edit db: State, cook_id: Str, group: Group, ranking: Ranking) {
  db.ballots.put(("fair", 0, group.name, cook_id), Private(cook_id, Ballot { group, ranking }))
}

fn set_contest(edit db: State, next: Contest) {
  db.cookoffs.put("fair", Cookoff { ..hosted_by("hal"), contest: next })
}

// Hal hosts one cookoff, which has the six cooks of contest.tests. If it has started, Cy has voted.
fn fair_with(current: Contest) -> State {
  var db = State {}
  set_contest(edit db, current)
  for pot in in_first_round().pots {
    db.entries.insert(("fair", pot.cook_id), entry(table: pot.table))
  }

  if current.stage() != :entries { vote(edit db, "cy", :table_b, [2, 3, 6]) }
  db
}

// Returns the first rule that this edit breaks.
fn broken_rule(before: State, user_id: Str, role: Int = 0, make_edit: fn(edit State)) -> Text? {
  var after = copy before, tx = saved_state.fake_tx(user_id, Moment.epoch(), role)
  make_edit(edit after)
  saved_state.run_rules(before, after, edit tx)
  tx.broken_rule.map(rule => Text("{rule}"))
}

fn is_allowed(
  user_id: Str,
  role: Int = 0,
  during: Contest = Contest {},
  make_edit: fn(edit State),
) -> Bool {
  broken_rule(fair_with(during), user_id, role, make_edit) is none
}

test "only staff can set someone else's name" {
  expect is_allowed("ann", current => current.names.put("ann", "Ann"))
  expect not is_allowed("bo", current => current.names.put("ann", "Ann"))
  expect is_allowed("bo", Role.staff.rank(), current => current.names.put("ann", "Ann"))
}

fn cancel(edit db: State) {
  db.cookoffs.clear()
  db.entries.clear()
  db.ballots.clear()
}

test "only its host can run a cookoff" {
  expect is_allowed("hal", cancel)
  expect is_allowed("bo", current => current.cookoffs.put("other", hosted_by("bo", "OTHER")))
  expect broken_rule(fair_with(Contest {}), "bo", cancel) == "only its host can run a cookoff"
  expect not is_allowed("bo", current => current.cookoffs.put("fair", hosted_by("bo")))
  expect not is_allowed("bo", current => current.cookoffs.put("other", hosted_by("hal", "OTHER")))
}

test "nobody adds to fifty unfinished cookoffs" {
  count = each(49, 50, 51)
  var db = State {}
  for number in 0..count { db.cookoffs.insert("{number}", hosted_by("hal", "{number}")) }
  broken = broken_rule(db, "hal", it => it.cookoffs.insert("fair", hosted_by("hal")))
  expect if count < 50 {
    broken is none
  } else {
    broken == "nobody adds to fifty unfinished cookoffs"
  }

  expect broken_rule(db, "bo", it => it.cookoffs.insert("fair", hosted_by("bo"))) is none
  expect broken_rule(db, "hal", it => it.cookoffs.put("0", hosted_by("hal", "NEW"))) is none
}

test "only its cook can enter or change a dish" {
  user_id = each("ann", "bo", "zed", "hal")
  expect is_allowed(user_id, it => it.entries.put(("fair", "zed"), entry())) == (user_id == "zed")
  expect is_allowed(user_id, it => it.entries.put(("fair", "ann"), entry("Green")))
    == (user_id == "ann")
}

test "only the host can move a cook, or remove someone else" {
  user_id = each("ann", "bo", "hal")
  expect is_allowed(user_id, it => it.entries.put(("fair", "ann"), entry(table: :b)))
    == (user_id == "hal")
  expect is_allowed(user_id, it => it.entries.remove(("fair", "ann"))) == (user_id != "bo")
}

test "nobody enters, leaves or moves while the pots have numbers" {
  started = in_first_round()
  expect not is_allowed("zed", during: started, it => it.entries.put(("fair", "zed"), entry()))
  expect not is_allowed("ann", during: started, it => it.entries.remove(("fair", "ann")))
  expect not is_allowed(
    "hal",
    during: started,
    it => it.entries.put(("fair", "ann"), entry(table: :b)),
  )
  expect is_allowed("ann", during: started, it => it.entries.put(("fair", "ann"), entry("Green")))
}

test "a host only enters before the pots are first numbered" {
  reopened = Contest { draw: each(1, 2) }
  expect broken_rule(fair_with(reopened), "hal", it => it.entries.put(("fair", "hal"), entry()))
    == "a host only enters before the pots are first numbered"
  expect is_allowed("zed", during: reopened, it => it.entries.put(("fair", "zed"), entry()))
  expect is_allowed("hal", it => it.entries.put(("fair", "hal"), entry()))
}

test "after a draw, a host who cooks only evens the tables out" {
  (draw, has_dish) = (each(0, 1), each(true, false))
  (at_a, to_b, to_a) = (each(3..=7), each(0..=3), each(0, 1))  // Table B has three cooks.
  var db = fair_with(Contest { draw })
  for cook in 3..at_a { db.entries.insert(("fair", "{cook}"), entry()) }
  if has_dish {
    db.entries.remove(("fair", "flo"))
    db.entries.insert(("fair", "hal"), entry(table: :b))
  }

  broken = broken_rule(db, "hal", it => {
    for cook in ["ann", "cy", "ed"][..to_b] { it.entries.put(("fair", cook), entry(table: :b)) }
    if to_a == 1 { it.entries.put(("fair", "bo"), entry(table: :a)) }
  })

  if draw == 1 and has_dish and (to_a > 0 or at_a - to_b < 3 + to_b) {
    expect broken == "after a draw, a host who cooks only evens the tables out"
  } else {
    expect broken is none
  }
}

fn may_vote(cook_id: Str, during: Contest, group: Group, ranking: Ranking) -> Bool {
  is_allowed(cook_id, during: during, it => vote(edit it, cook_id, group, ranking))
}

test "only cooks rank, and never a group with their own dish" {
  cook_id = each("ann", "bo", "cy", "di", "hal")
  expect may_vote(cook_id, in_first_round(), :table_a, [5, 1, 4]) == (cook_id is "bo" | "di")
  expect may_vote(cook_id, in_final(), :final, [6, 2, 5, 4]) == (cook_id is "ann" | "di")
}

test "a ballot places every pot in its group exactly once" {
  wrong: List<Ranking> = [[], [2, 3], [2, 3, 3], [2, 3, 6, 6], [2, 3, 4], [2, 3, 6, 4]]
  for ranking in wrong {
    expect not may_vote("ann", in_first_round(), :table_b, ranking)
  }
}

test "a ballot leaves out a scratched pot, and a scratched finalist has no ballot" {
  (first, last) = (without(in_first_round(), :table_b, [3]), without(in_final(), :final, [5]))
  expect may_vote("ann", first, :table_b, [6, 2])
    and not may_vote("ann", first, :table_b, [6, 3, 2])
  expect may_vote("di", first, :table_a, [5, 1, 4]) and not may_vote("di", first, :table_b, [6, 2])
  expect may_vote("ann", last, :final, [6, 2, 4]) and not may_vote("ed", last, :final, [6, 2, 4])
}

test "a cook hands in their own ballot, once, while its round is open" {
  started = in_first_round()
  expect may_vote("cy", started, :table_b, [6, 3, 2])
  expect not may_vote("cy", in_final(), :table_b, [6, 3, 2])
  expect not is_allowed(each("ann", "hal"), during: started, it => vote(edit it, "cy", :table_b, [
    6, 3, 2,
  ]))

  spare = Private("ann", Ballot { group: :table_b, ranking: [2, 3, 6] })
  expect not is_allowed(
    "ann",
    during: started,
    it => it.ballots.put(("fair", 0, "table_b", "ed"), spare),
  )
  expect not is_allowed(
    "ann",
    during: started,
    it => it.ballots.put(("fair", 0, "table_a", "ann"), spare),
  )
}

test "nobody can throw out one ballot" {
  expect not is_allowed(
    each("cy", "hal"),
    during: in_first_round(),
    it => it.ballots.remove(("fair", 0, "table_b", "cy")),
  )
}

// A bad contest may break several rules, so these tests name theirs, and no other can stand in.
fn replacing(current: Contest, next: Contest) -> Text? {
  broken_rule(fair_with(current), "hal", it => set_contest(edit it, next))
}

const finalists: List<Int> = [2, 4, 5, 6]

// The same, once each group has two ballots. The tables' give the results in `in_final`.
fn counting(current: Contest, next: Contest) -> Text? {
  var db = fair_with(current)
  for judge in ["bo", "di"] { vote(edit db, judge, :table_a, [5, 4, 1]) }
  vote(edit db, "ann", :table_b, [2, 6, 3])
  vote(edit db, "cy", :table_b, [6, 2, 3])
  for judge in ["ann", "di"] { vote(edit db, judge, :final, finalists) }

  // These are another cookoff's and another draw's, so they don't count.
  stray = Private("flo", Ballot { group: :table_a, ranking: [1, 4, 5] })
  db.ballots.put(("fairground", 0, "table_a", "flo"), stray)
  db.ballots.put(("fair", 1, "table_a", "flo"), stray)
  broken_rule(db, "hal", it => set_contest(edit it, next))
}

fn with_final(ballots: [Ranking]) -> Contest {
  Contest { ..in_final(), final: scoring.tally(finalists, ballots) }
}

test "a result is the count of all its open group's ballots, and no others" {
  rule = "a result is the count of its open group's ballots"
  fair_count = in_final().first_round else never
  for wrong in [
    FirstRound { ..fair_count, a: scoring.tally([1, 4, 5], [[5, 4, 1], [5, 4, 1], [1, 4, 5]]) },
    FirstRound { ..fair_count, b: scoring.tally([2, 3, 6], [[2, 6, 3], [2, 6, 3]]) },
    FirstRound { ..fair_count, b: scoring.tally([2, 3], [[2, 6, 3], [6, 2, 3]]) },
    FirstRound { a: fair_count.b, b: fair_count.a },
  ] {
    expect counting(in_first_round(), Contest { ..in_final(), first_round: wrong }) == rule
  }

  expect counting(in_first_round(), Contest { ..in_final(), pots: [] }) == rule
  expect counting(in_final(), with_final([finalists, [6, 5, 4, 2]])) == rule
  expect counting(in_first_round(), with_final([finalists, finalists])) == rule
}

test "a result is counted from ballots that are closed up" {
  (last, rule) =
    (without(in_final(), :final, [4]), "a result is the count of its open group's ballots")
  right = scoring.tally([2, 5, 6], [[2, 5, 6], [2, 5, 6]])
  expect counting(last, Contest { ..last, final: right }) is none
  expect counting(last, Contest { ..last, final: scoring.tally([2, 5, 6], [finalists, finalists]) })
    == rule
}

test "a result takes two ballots or more" {
  var db = fair_with(in_final())
  vote(edit db, "ann", :final, finalists)
  expect broken_rule(db, "hal", it => set_contest(edit it, with_final([finalists])))
    == "a result takes two ballots or more"
}

// Nine cooks are named by their pots' numbers, and Table A has the odd ones.
fn closing(host_id: Str, for_a: Int, for_b: Int) -> Text? {
  pots = List.filled_by(9, i => {
    Pot { number: i + 1, cook_id: "{i + 1}", table: if i % 2 == 0 { :a } else { :b } }
  })

  current = Contest { pots }
  var db = State {}, tallies = List<scoring.Tally>()
  db.cookoffs.put("fair", Cookoff { ..hosted_by(host_id), contest: current })
  for pot in current.pots {
    db.entries.insert(("fair", pot.cook_id), entry(table: pot.table))
  }

  for (group, count) in [(Group.table_a, for_a), (Group.table_b, for_b)] {
    ranking = current.numbers_left_in(group)
    for judge in current.judges_of(group)[..count] { vote(edit db, judge, group, ranking) }
    tallies.push(scoring.tally(ranking, List.filled(count, ranking)))
  }

  counted = Contest { ..current, first_round: FirstRound { a: tallies[0], b: tallies[1] } }
  closed = Cookoff { ..hosted_by(host_id), contest: counted }
  broken_rule(db, host_id, it => it.cookoffs.put("fair", closed))
}

test "a host who cooks waits for most of each group's judges" {
  (for_a, for_b) = (each(2..=4), each(2..=5))  // Table A has four judges, and Table B five.
  expect closing("hal", for_a, for_b) is none
  if for_a >= 3 and for_b >= 3 {
    expect closing("1", for_a, for_b) is none
  } else {
    expect closing("1", for_a, for_b) == "a host who cooks waits for most of each group's judges"
  }
}

test "a round's result never changes once it's counted" {
  over = with_final([finalists, finalists])
  rule = "a round's result never changes once it's counted"
  expect counting(in_first_round(), in_final()) is none and counting(in_final(), over) is none
  expect replacing(in_final(), in_first_round()) == rule
  expect replacing(in_final(), Contest { ..in_final(), pots: in_final().pots[1..] }) == rule
  expect replacing(over, Contest { ..over, final: scoring.tally(finalists, [[6, 5, 4, 2]]) })
    == rule
  expect broken_rule(fair_with(over), "hal", it => it.cookoffs.remove("fair")) == rule
}

test "pots only get other numbers in a new draw, for which no ballot can be waiting" {
  (started, rule) = (in_first_round(), "pots only get other numbers in a new draw")
  expect replacing(started, started.without_pots()) is none
  expect replacing(Contest {}, Contest { ..started, draw: 1 }) is none
  expect replacing(Contest { draw: each(0, 1) }, started) == rule
  expect replacing(started, Contest { draw: each(0, 1), pots: started.pots[1..] }) == rule
  expect replacing(Contest { ..started, draw: 1 }, Contest {}) == rule
  expect broken_rule(State {}, "hal", it => set_contest(edit it, started)) == rule

  early = Private("ann", Ballot { group: :table_b, ranking: [2, 3, 6] })
  expect not is_allowed(
    "ann",
    during: started,
    it => it.ballots.put(("fair", 1, "table_b", "ann"), early),
  )
}

test "a draw gives each entry one pot, at its own table" {
  pots = in_first_round().pots
  with_stranger = pots + [Pot { number: 7, cook_id: "zed", table: :a }]
  crossed = pots.map(pot => Pot { ..pot, table: if pot.table == :a { :b } else { :a } })
  for wrong in [pots[1..].list(), with_stranger, crossed] {
    expect replacing(Contest {}, Contest { draw: 1, pots: wrong })
      == "a draw gives each entry one pot, at its own table"
  }
}

fn may_draw(at_a: Int, at_b: Int) -> Bool {
  var db = State {}, pots = List<Pot>()
  set_contest(edit db, Contest {})
  for number in 1..=at_a + at_b {
    table = if number <= at_a { Table.a } else { Table.b }
    db.entries.insert(("fair", "{number}"), entry(table: table))
    pots.push(Pot { number, cook_id: "{number}", table })
  }

  broken_rule(db, "hal", it => set_contest(edit it, Contest { draw: 1, pots })) is none
}

test "the tables are two halves, of three pots or more" {
  expect may_draw(each(3, 4), each(3, 4))
  for (at_a, at_b) in [(2, 3), (3, 2), (3, 5), (5, 3), (0, 6)] { expect not may_draw(at_a, at_b) }
}

test "a cookoff has sixty cooks at most" {
  var db = fair_with(Contest {})
  for cook in 7..=61 {
    expect (broken_rule(db, "zed", it => it.entries.put(("fair", "zed"), entry())) is none)
      == (cook <= 60)
    db.entries.insert(("fair", "{cook}"), entry())
  }
}

test "a canceled cookoff leaves no dish or ballot" {
  (db, rule) = (fair_with(in_first_round()), "a canceled cookoff leaves no dish or ballot")
  expect broken_rule(db, "hal", cancel) is none
  expect broken_rule(db, "hal", it => {
    it.cookoffs.clear()
    it.entries.clear()
  }) == rule

  expect broken_rule(db, "hal", it => {
    it.cookoffs.clear()
    it.ballots.clear()
  }) == rule
}

fn scratching(before: State, user_id: Str, scratch: Scratch) -> Text? {
  broken_rule(before, user_id, it => {
    _ = it.cookoffs.update("fair", cookoff => cookoff.contest.scratches.push(scratch))
  })
}

test "only its cook or a host with no dish scratches a pot, and as who they are" {
  (host_id, user_id, by) = (each("hal", "ann", "bo"), each("hal", "ann", "bo"), each(Scratcher.all))
  var db = fair_with(in_first_round())
  db.cookoffs.put("fair", Cookoff { ..hosted_by(host_id), contest: in_first_round() })
  broken = scratching(db, user_id, Scratch { pot: 1, group: :table_a, by })  // Pot 1 is Ann's.
  if (user_id, by) is ("ann", :cook) or (host_id, user_id, by) is ("hal", "hal", :host) {
    expect broken is none
  } else {
    expect broken == "only its cook or a host with no dish scratches a pot"
  }
}

test "a cook who scratches their pot can change nothing else" {
  (db, scratched) = (fair_with(in_first_round()), without(in_first_round(), :table_a, [1]))
  for wrong in [
    Cookoff { ..hosted_by("hal", "MINE"), contest: scratched },
    Cookoff { ..hosted_by("ann"), contest: scratched },
    Cookoff { ..hosted_by("hal"), contest: Contest { ..scratched, draw: 1 } },
  ] {
    expect broken_rule(db, "ann", it => it.cookoffs.put("fair", wrong))
      == "only its host can run a cookoff"
  }
}

test "a pot is only scratched while its group is being ranked" {
  (pot, group, is_final) = (each(1, 4, 7), each(Group.all), each(false, true))
  db = fair_with(if is_final { in_final() } else { in_first_round() })
  broken = scratching(db, "hal", Scratch { pot, group, by: :host })
  if (is_final, group, pot) is (false, :table_a, 1 | 4) | (true, :final, 4) {
    expect broken is none
  } else {
    expect broken == "a pot is only scratched while its group is being ranked"
  }
}

test "a scratch leaves its group two pots" {
  rule = "a scratch leaves its group two pots"
  first = fair_with(without(in_first_round(), :table_a, [1]))
  expect scratching(first, "hal", Scratch { pot: 4, group: :table_a, by: :host }) == rule
  expect scratching(first, "hal", Scratch { pot: 2, group: :table_b, by: :host }) is none

  last = Scratch { pot: 6, group: :final, by: :cook }
  expect scratching(fair_with(without(in_final(), :final, [2])), "flo", last) is none
  expect scratching(fair_with(without(in_final(), :final, [2, 4])), "flo", last) == rule
}

test "a pot is scratched once, until it's put back or entries are reopened" {
  rule = "a pot is scratched once, until it's put back or entries are reopened"
  scratched = without(in_first_round(), :table_a, [1])
  (again, other) =
    (Scratch { pot: 1, group: :table_a, by: :host }, Scratch { pot: 2, group: :table_b, by: :host })
  wrong: List<List<Scratch>> = [[again], [other], scratched.scratches + [again]]
  for scratches in wrong {
    expect replacing(scratched, Contest { ..scratched, scratches }) == rule
  }

  expect replacing(scratched, scratched.without_pots()) is none
  expect replacing(scratched, Contest { ..scratched, pots: [] }) == rule
  expect replacing(in_final(), without(in_final(), :final, [2, 4])) == rule
  expect replacing(without(in_final(), :final, [2, 4]), in_final()) == rule
}

fn putting_back(before: State, user_id: Str) -> Text? {
  broken_rule(before, user_id, it => {
    _ = it.cookoffs.update("fair", cookoff => cookoff.contest.scratches.remove_range(0, 1))
  })
}

test "only whoever scratched a pot puts it back" {
  (user_id, by) = (each("hal", "ann", "bo", "zed"), each(Scratcher.all))
  scratches: List<Scratch> = [
    Scratch { pot: 1, group: :table_a, by },  // Pot 1 is Ann's.
    Scratch { pot: 2, group: :table_b, by: :cook },
  ]

  broken = putting_back(fair_with(Contest { ..in_first_round(), scratches }), user_id)
  if (user_id, by) is ("ann", :cook) | ("hal", :host) {
    expect broken is none
  } else {
    expect broken == "only whoever scratched a pot puts it back"
  }
}

test "a cook who puts their pot back can change nothing else" {
  db = fair_with(without(in_first_round(), :table_a, [1]))
  for wrong in [
    Cookoff { ..hosted_by("hal", "MINE"), contest: in_first_round() },
    Cookoff { ..hosted_by("hal"), contest: in_first_round().without_pots() },
  ] {
    expect broken_rule(db, "ann", it => it.cookoffs.put("fair", wrong))
      == "only its host can run a cookoff"
  }
}

test "a pot is only put back while its group is being ranked" {
  expect putting_back(fair_with(without(in_final(), :final, [5])), "ed") is none
  expect putting_back(fair_with(without(in_final(), :table_a, [1])), "ann")
    == "a pot is only put back while its group is being ranked"
}

test "a pot is only put back if every ballot places it" {
  var db = fair_with(without(in_first_round(), :table_b, [3]))  // Cy's ballot has Di's pot 3.
  vote(edit db, "bo", :table_a, [5, 4, 1])
  stray = Private("ed", Ballot { group: :table_b, ranking: [2, 6] })
  db.ballots.put(("fair", 1, "table_b", "ed"), stray)
  expect putting_back(db, "di") is none

  vote(edit db, each("ann", "cy", "ed"), :table_b, [6, 2])
  expect putting_back(db, "di") == "a pot is only put back if every ballot places it"
}

// An earlier rule refuses this too, so the test asks this one directly.
test "a result gives no scratched pot a place" {
  last = without(in_final(), :final, [4])
  rankings: List<Ranking> = [finalists, [2, 5, 6]]
  for ranking in rankings {
    counted = Contest { ..last, final: scoring.tally(ranking, [ranking, ranking]) }
    before = fair_with(last)
    var after = copy before
    set_contest(edit after, counted)
    expect rules.places_no_scratched_pot(before, after) != ranking.has(4)
  }
}
