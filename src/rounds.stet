// How far a round has got, and closing it. quorum.stet says how many ballots that takes.
import calls
import unicode
import server/backend { User }
import ../share/terms { Group, Part, Phase, Table }
import ./access
import ./account
import ./contest { Contest, FirstRound, Scratch }
import ./outlook { Outlook }
import ./quorum
import ./state { Cookoff, State }

// ## Progress

// `cook` is none for anyone who judges.
pub data PotLabel {
  key number: Int,
  table: Table,
  cook: Text?,
  is_scratched: Bool,
  is_your_scratch: Bool,
}

// `awaited` names the judges who have yet to vote. It's empty for anyone who may not know that.
pub data Turnout {
  key group: Group,
  pots: List<PotLabel>,
  judge_count: Int,
  ballot_count: Int,
  awaited: List<Text>,
}

// `refusal` tells the host why they can't close the round yet. A cook's doesn't show whether the
// host has a dish. Only the host gets an `outlook`, and only in the first round.
pub data Progress { phase: Phase, groups: List<Turnout>, refusal: Text?, outlook: Outlook? }

export query progress(user: User, db: State, id: Text) -> Progress {
  // Nobody who has a dish in it, even the host, is told a pot's cook or who was knocked out.
  claim if succeeds and db.entries.row((id, user.id)) is not none {
    every shown in result.groups {
      shown.pots.all(pot => pot.cook is none)
        and (shown.group != :final or shown.awaited.is_empty())
    }
  }

  claim if succeeds {
    db.cookoffs.row(id)?.contest is some(saved) and every shown in result.groups {
      shown.pots.all(pot => pot.is_scratched == saved.scratched_from(shown.group).has(pot.number))
    }
  }

  // A pot is marked as theirs to put back for whoever scratched it, and for nobody else.
  claim if succeeds {
    db.cookoffs.row(id)?.contest is some(saved) and every shown in result.groups {
      shown.pots.all(pot => {
        by_host = saved.scratches.has(Scratch { pot: pot.number, group: shown.group, by: :host })
        by_cook = saved.scratches.has(Scratch { pot: pot.number, group: shown.group, by: :cook })
        pot.is_your_scratch
          == if db.entries.row((id, user.id)) is none {
            by_host and not by_cook
          } else {
            saved.pot_of(user.id)?.number == pot.number and by_cook and not by_host
          }
      })
    }
  }

  claim if succeeds and db.cookoffs.row(id) is some(saved) {
    is_told = saved.host_id == user.id and saved.contest.stage() == :first_round
    host = if db.entries.row((id, user.id)) is none { Part.host } else { Part.cooking_host }
    result.outlook
      == if is_told { some(outlook.for_final(db, id, saved.contest, host)) } else { none }
  }

  (current, part) = (access.cookoff(db, user, id).contest, access.part(db, user, id))
  Progress {
    phase: current.phase(),
    groups: current.open_groups().map(group => turnout(db, user, id, current, group, part)),
    refusal: quorum.close_refusal(db, id, current, part),
    outlook: if access.may_see_outlook(part) and current.stage() == :first_round {
      some(outlook.for_final(db, id, current, part))
    } else {
      none
    },
  }
}

fn turnout(db: State, user: User, id: Str, current: Contest, group: Group, part: Part) -> Turnout {
  pots = current.pots_in(group).map(pot => {
    cook = if access.may_name_pots(part) { some(account.name_of(db, pot.cook_id)) } else { none }
    PotLabel {
      number: pot.number,
      table: pot.table,
      cook,
      is_scratched: not current.is_left_in(pot, group),
      is_your_scratch: access.is_own_scratch(user, part, current, group, pot.number),
    }
  })

  Turnout {
    group,
    pots,
    judge_count: current.judges_of(group).size,
    ballot_count: quorum.ballot_count(db, id, current, group),
    awaited: if access.may_name_judges(part, group) {
      yet_to_vote(db, id, current, group)
    } else {
      []
    },
  }
}

// The judges come in the order of their pots, which would give those away if it weren't changed.
fn yet_to_vote(db: State, id: Str, current: Contest, group: Group) -> List<Text> {
  awaited = current.judges_of(group)
    .filter(judge => not db.ballots.has((id, current.draw, group.name, judge)))
  awaited
    .map(judge => account.name_of(db, judge))
    .sorted()
    .sorted_by(name => unicode.name_key(name))
}

// ## Closing

// `round` is the one that the host is looking at, so a late press can't close another.
export mutation close(user: User, edit db: State, id: Text, round: Phase) {
  // The rules would let this hold out for more ballots than a round needs.
  claim succeeds == can_close(old db, user.id, id, round)

  cookoff = access.hosted(db, user, id)
  current = cookoff.contest
  if round != current.phase() or round.stage is :entries | :results {
    fail calls.invalid("That round isn't open.")
  }

  part = access.part(db, user, id)
  if quorum.close_refusal(db, id, current, part) is some(reason) { fail calls.invalid(reason) }
  counted = if round.stage == :first_round {
    (a, b) = (
      access.count_ballots(db, id, current, :table_a),
      access.count_ballots(db, id, current, :table_b),
    )
    Contest { ..current, first_round: FirstRound { a, b } }
  } else {
    Contest { ..current, final: access.count_ballots(db, id, current, :final) }
  }

  db.cookoffs.put(id, Cookoff { ..cookoff, contest: counted })
}

spec fn can_close(db: State, user_id: Str, id: Str, round: Phase) -> Bool {
  db.cookoffs.row(id) is some(cookoff)
    and cookoff.host_id == user_id
    and round == cookoff.contest.phase()
    and round.stage is :first_round | :final
    and quorum.has_enough_ballots(
      db,
      id,
      cookoff.contest,
      db.entries.row((id, user_id)) is not none,
    )
}
