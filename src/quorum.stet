// How many ballots a round needs before it can be closed.
import ../share/terms { Group, Part, min_ballots }
import ./access
import ./contest { Contest }
import ./state { State }

pub fn ballot_count(db: State, id: Str, current: Contest, group: Group) -> Int {
  db.ballots.count_under((id, current.draw, group.name))
}

fn shortfall(db: State, id: Str, current: Contest, group: Group, part: Part) -> Int {
  claim (result <= 0) == is_ready(db, id, current, group, part == :cooking_host)

  ballots_needed(current.judges_of(group).size, part) - ballot_count(db, id, current, group)
}

pub fn ballots_needed(judge_count: Int, part: Part) -> Int {
  if access.must_wait_for_most(part) { max(judge_count / 2 + 1, min_ballots) } else { min_ballots }
}

pub fn close_refusal(db: State, id: Str, current: Contest, part: Part) -> Text? {
  claim (result is none) == has_enough_ballots(db, id, current, part == :cooking_host)

  short = current.open_groups().filter(group => shortfall(db, id, current, group, part) > 0)
  first = try short.first()
  if not access.must_wait_for_most(part) {
    return "{first.label} needs at least {min_ballots} ballots, or its result would give one away."
  }

  needs = short.map(group => {
    missing = shortfall(db, id, current, group, part)
    Text("{group.label} needs {missing.with_noun("more ballot", "more ballots")}.")
  })

  "{needs.join(" ")} You have a dish in this, so more than half of each group's judges must vote."
}

pub spec fn has_enough_ballots(db: State, id: Str, current: Contest, host_cooks: Bool) -> Bool {
  match current.stage() {
    :first_round => is_ready(db, id, current, :table_a, host_cooks)
      and is_ready(db, id, current, :table_b, host_cooks)
    :final => is_ready(db, id, current, :final, host_cooks)
    else => true
  }
}

spec fn is_ready(db: State, id: Str, current: Contest, group: Group, host_cooks: Bool) -> Bool {
  voted = db.ballots.count_under((id, current.draw, group.name))
  judges = current.pots.count(pot => not current.is_in(pot, group))
  are_enough(voted, judges, host_cooks)
}

pub spec fn are_enough(voted: Int, judges: Int, host_cooks: Bool) -> Bool {
  voted >= 2 and (not host_cooks or 2 * voted > judges)
}
