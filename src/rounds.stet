// How far a round has got, and closing it.
import calls
import unicode
import server/backend { User }
import ../share/terms { Group, Part, Phase, Table, finalist_count, min_ballots }
import ./access
import ./account
import ./contest { Contest, FirstRound, Pot, Scratch }
import ./state { Cookoff, State }

// `cook` is none for anyone who judges.
pub data PotLabel {
  key number: Int,
  table: Table,
  cook: Text?,
  is_scratched: Bool,
  is_your_scratch: Bool,
}

// `awaited` names the judges who have yet to vote. It's empty for anyone who may not know that.
pub data Turnout {
  key group: Group,
  pots: List<PotLabel>,
  judge_count: Int,
  ballot_count: Int,
  awaited: List<Text>,
}

// The final is sure of its ballots once the first round has `sure_at`, over both tables.
pub data Outlook { sure_at: Int, is_sure: Bool }

// `refusal` tells the host why they can't close the round yet. A cook's doesn't show whether the
// host has a dish. Only the host gets an `outlook`, and only in the first round.
pub data Progress { phase: Phase, groups: List<Turnout>, refusal: Text?, outlook: Outlook? }

export query progress(user: User, db: State, id: Text) -> Progress {
  // Nobody who has a dish in it, even the host, is told a pot's cook or who was knocked out.
  claim if succeeds and db.entries.row((id, user.id)) is not none {
    every shown in result.groups {
      shown.pots.all(pot => pot.cook is none)
        and (shown.group != :final or shown.awaited.is_empty())
    }
  }

  claim if succeeds {
    db.cookoffs.row(id)?.contest is some(saved) and every shown in result.groups {
      shown.pots.all(pot => pot.is_scratched == saved.scratched_from(shown.group).has(pot.number))
    }
  }

  // A pot is marked as theirs to put back for whoever scratched it, and for nobody else.
  claim if succeeds {
    db.cookoffs.row(id)?.contest is some(saved) and every shown in result.groups {
      shown.pots.all(pot => {
        pot.is_your_scratch
          == if db.entries.row((id, user.id)) is none {
            saved.scratches.has(Scratch { pot: pot.number, group: shown.group, by: :host })
          } else {
            saved.pot_of(user.id)?.number == pot.number
              and saved.scratches.has(Scratch { pot: pot.number, group: shown.group, by: :cook })
          }
      })
    }
  }

  claim if succeeds and db.cookoffs.row(id) is some(saved) {
    is_told = saved.host_id == user.id and saved.contest.stage() == :first_round
    host = if db.entries.row((id, user.id)) is none { Part.host } else { Part.cooking_host }
    result.outlook == if is_told { some(outlook(db, id, saved.contest, host)) } else { none }
  }

  (current, part) = (access.cookoff(db, user, id).contest, access.part(db, user, id))
  Progress {
    phase: current.phase(),
    groups: current.open_groups().map(group => turnout(db, user, id, current, group, part)),
    refusal: close_refusal(db, id, current, part),
    outlook: if access.may_see_outlook(part) and current.stage() == :first_round {
      some(outlook(db, id, current, part))
    } else {
      none
    },
  }
}

// Nobody knows yet whose pots go through, so this allows for every finalist being one who voted.
fn outlook(db: State, id: Str, current: Contest, part: Part) -> Outlook {
  // It's four more than the fewest ballots that the final could close on.
  claim every voted: Int {
    (voted + 4 >= result.sure_at) == are_enough(voted, current.pots.size - 4, part == :cooking_host)
  }

  claim result.is_sure
    == (current.pots.count(pot => has_ranked_a_table(db, id, current, pot)) >= result.sure_at)

  sure_at = ballots_needed(Int(current.pots.size) - finalist_count, part) + finalist_count
  voted = current.pots.count(pot => has_ranked_a_table(db, id, current, pot))
  Outlook { sure_at, is_sure: voted >= sure_at }
}

fn has_ranked_a_table(db: State, id: Str, current: Contest, pot: Pot) -> Bool {
  // The claims and the code both call this, so no other claim would notice a mistake in it.
  claim every group: Group {
    if group.stage == :first_round and not current.is_in(pot, group) {
      result == (db.ballots.row((id, current.draw, group.name, pot.cook_id)) is not none)
    }
  }

  other = if pot.table == :a { Group.table_b } else { Group.table_a }
  db.ballots.has((id, current.draw, other.name, pot.cook_id))
}

fn turnout(db: State, user: User, id: Str, current: Contest, group: Group, part: Part) -> Turnout {
  pots = current.pots_in(group).map(pot => {
    cook = if access.may_name_pots(part) { some(account.name_of(db, pot.cook_id)) } else { none }
    PotLabel {
      number: pot.number,
      table: pot.table,
      cook,
      is_scratched: not current.is_left_in(pot, group),
      is_your_scratch: access.is_own_scratch(user, part, current, group, pot.number),
    }
  })

  Turnout {
    group,
    pots,
    judge_count: current.judges_of(group).size,
    ballot_count: ballot_count(db, id, current, group),
    awaited: if access.may_name_judges(part, group) {
      yet_to_vote(db, id, current, group)
    } else {
      []
    },
  }
}

// The judges come in the order of their pots, which would give those away if it weren't changed.
fn yet_to_vote(db: State, id: Str, current: Contest, group: Group) -> List<Text> {
  awaited = current.judges_of(group)
    .filter(judge => not db.ballots.has((id, current.draw, group.name, judge)))
  awaited
    .map(judge => account.name_of(db, judge))
    .sorted()
    .sorted_by(name => unicode.name_key(name))
}

fn ballot_count(db: State, id: Str, current: Contest, group: Group) -> Int {
  db.ballots.count_under((id, current.draw, group.name))
}

fn shortfall(db: State, id: Str, current: Contest, group: Group, part: Part) -> Int {
  claim (result <= 0) == is_ready(db, id, current, group, part == :cooking_host)

  ballots_needed(current.judges_of(group).size, part) - ballot_count(db, id, current, group)
}

fn ballots_needed(judge_count: Int, part: Part) -> Int {
  if access.must_wait_for_most(part) { max(judge_count / 2 + 1, min_ballots) } else { min_ballots }
}

fn close_refusal(db: State, id: Str, current: Contest, part: Part) -> Text? {
  claim (result is none) == has_enough_ballots(db, id, current, part == :cooking_host)

  short = current.open_groups().filter(group => shortfall(db, id, current, group, part) > 0)
  first = try short.first()
  if not access.must_wait_for_most(part) {
    return "{first.label} needs at least {min_ballots} ballots, or its result would give one away."
  }

  needs = short.map(group => {
    missing = shortfall(db, id, current, group, part)
    Text("{group.label} needs {missing.with_noun("more ballot", "more ballots")}.")
  })

  "{needs.join(" ")} You have a dish in this, so more than half of each group's judges must vote."
}

// `round` is the one that the host is looking at, so a late press can't close another.
export mutation close(user: User, edit db: State, id: Text, round: Phase) {
  // The rules would let this hold out for more ballots than a round needs.
  claim succeeds == can_close(old db, user.id, id, round)

  cookoff = access.hosted(db, user, id)
  current = cookoff.contest
  if round != current.phase() or round.stage is :entries | :results {
    fail calls.invalid("That round isn't open.")
  }

  part = access.part(db, user, id)
  if close_refusal(db, id, current, part) is some(reason) { fail calls.invalid(reason) }
  counted = if round.stage == :first_round {
    (a, b) = (
      access.count_ballots(db, id, current, :table_a),
      access.count_ballots(db, id, current, :table_b),
    )
    Contest { ..current, first_round: FirstRound { a, b } }
  } else {
    Contest { ..current, final: access.count_ballots(db, id, current, :final) }
  }

  db.cookoffs.put(id, Cookoff { ..cookoff, contest: counted })
}

spec fn can_close(db: State, user_id: Str, id: Str, round: Phase) -> Bool {
  db.cookoffs.row(id) is some(cookoff)
    and cookoff.host_id == user_id
    and round == cookoff.contest.phase()
    and round.stage is :first_round | :final
    and has_enough_ballots(db, id, cookoff.contest, db.entries.row((id, user_id)) is not none)
}

spec fn has_enough_ballots(db: State, id: Str, current: Contest, host_cooks: Bool) -> Bool {
  match current.stage() {
    :first_round => is_ready(db, id, current, :table_a, host_cooks)
      and is_ready(db, id, current, :table_b, host_cooks)
    :final => is_ready(db, id, current, :final, host_cooks)
    else => true
  }
}

spec fn is_ready(db: State, id: Str, current: Contest, group: Group, host_cooks: Bool) -> Bool {
  voted = db.ballots.count_under((id, current.draw, group.name))
  judges = current.pots.count(pot => not current.is_in(pot, group))
  are_enough(voted, judges, host_cooks)
}

spec fn are_enough(voted: Int, judges: Int, host_cooks: Bool) -> Bool {
  voted >= 2 and (not host_cooks or 2 * voted > judges)
}

// If the host wasn't warned in `was`, they can close the final once those of its judges who had
// voted by then have voted in it, whichever pots went through. Nothing calls this.
pub fn unwarned_host_can_close_the_final(
  was: State,
  now: State,
  id: Text,
  first: Contest,
  last: Contest,
  part: Part,
) -> ProofOnly<Bool> {
  claim result

  came =
    last.pots.filter(pot => has_ranked_a_table(was, id, first, pot) and not last.is_in(pot, :final))
  is_the_case = outlook(was, id, first, part).is_sure
    and last.pots == first.pots
    and last.stage() == :final
    and came.all(pot => now.ballots.has((id, last.draw, Group.final.name, pot.cook_id)))
  if not is_the_case { return proof_only(true) }

  proof contest.final_has_four_pots_at_most(last)
  prove came.size + last.pots.count(pot => last.is_in(pot, :final))
    >= last.pots.count(pot => has_ranked_a_table(was, id, first, pot))
  voters = voters_in(now, id, last, :final)
  proof pigeonhole(came, pot => pot.cook_id, voters)
  refusal = close_refusal(now, id, last, part)
  proof_only(refusal is none)
}

// Only the proof above calls this.
fn voters_in(db: State, id: Str, current: Contest, group: Group) -> List<Text> {
  claim result.size == db.ballots.count_under((id, current.draw, group.name))
  claim every cook_id: Text {
    db.ballots.row((id, current.draw, group.name, cook_id)) is none or result.has(cook_id)
  }

  db.ballots.all().under((id, current.draw, group.name)).keys().map(key => key.3)
}
