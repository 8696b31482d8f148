// A cook's tasting list, and their ballot.
import calls
import server/backend { User }
import server/private_rows { Private }
import ../share/dish { Heat }
import ../share/terms { Group, Scratcher, Table, closed_up }
import ./access
import ./contest { Pot }
import ./scoring
import ./state { Ballot, State }

// A pot as a taster knows it, with nothing to say whose it is.
pub data Sample { key number: Int, table: Table, heat: Heat, allergens: Text }

// `ballot` is the ranking that this cook has handed in, with the best pot first. Neither it nor
// `samples` has the pots that are `scratched`.
pub data TastingList {
  draw: Int,
  group: Group,
  samples: List<Sample>,
  scratched: List<Int>,
  ballot: List<Int>?,
  has_few_judges: Bool,
}

// With fewer, a group's order can give a ballot away.
const enough_judges = 4

// A finalist has no `list` in the final. `scratched_by` is about the cook's own pot.
pub data Sheet { own_pot: Sample, scratched_by: Scratcher?, list: TastingList? }

// This is none until the user has a numbered pot.
export query sheet(user: User, db: State, id: Text) -> Sheet? {
  // A cook labels their pot from this sheet, and tastes by it.
  claim if succeeds {
    (result is none) == (db.cookoffs.row(id)?.contest.pot_of(user.id) is none)
  }

  claim if succeeds and result is some(sent) {
    db.cookoffs.row(id)?.contest is some(saved)
      and saved.pot_of(user.id)?.number == sent.own_pot.number
      and sent.scratched_by == saved.scratcher_of(sent.own_pot.number)
      and sent.list?.group == saved.group_to_rank(user.id)
      and if sent.list is some(shown) {
        shown.samples.map(sample => sample.number) == saved.numbers_left_in(shown.group)
          and shown.scratched == saved.scratched_from(shown.group)
          and shown.has_few_judges
            == (saved.pots.count(pot => not saved.is_in(pot, shown.group)) < 4)
      }
  }

  current = access.cookoff(db, user, id).contest
  own_pot = sample_of(db, id, try current.pot_of(user.id))
  scratched_by = current.scratcher_of(own_pot.number)
  group = current.group_to_rank(user.id) else return Sheet { own_pot, scratched_by, list: none }
  scratched = current.scratched_from(group)
  list = TastingList {
    draw: current.draw,
    group,
    samples: current.pots_left_in(group).map(pot => sample_of(db, id, pot)),
    scratched,
    ballot: access.own_ballot(db, user, id, current.draw, group)
      .map(it => closed_up(it.ranking, scratched)),
    has_few_judges: current.judges_of(group).size < enough_judges,
  }

  Sheet { own_pot, scratched_by, list }
}

fn sample_of(db: State, id: Str, pot: Pot) -> Sample {
  claim result.number == pot.number
  claim db.entries.row((id, pot.cook_id)) is some(entry)
    and result.allergens == entry.dish.allergens

  dish = db.dish_in(id, pot)
  Sample { number: pot.number, table: pot.table, heat: dish.heat, allergens: dish.allergens }
}

// This replaces any ballot that the cook has already handed in for the group.
export mutation hand_in(
  user: User,
  edit db: State,
  id: Text,
  draw: Int,
  group: Group,
  ranking: List<Int>,
) {
  // The rules would let this refuse everything, or save the pots in another order.
  claim if db.cookoffs.row(id)?.contest is some(current)
      and db.entries.row((id, user.id)) is not none
      and draw == current.draw
      and current.group_to_rank(user.id) == group
      and scoring.places_each_once(ranking, current.numbers_left_in(group)) {
    succeeds
  }

  claim if succeeds {
    db.ballots.row((id, draw, group.name, user.id)) == Private(user.id, Ballot { group, ranking })
  }

  cookoff = access.cookoff(db, user, id)
  if draw != cookoff.contest.draw {
    fail calls.invalid("The pots have new numbers, so this ballot wasn't counted.")
  }

  if cookoff.contest.ballot_refusal(user.id, group, ranking) is some(reason) {
    fail calls.invalid(reason)
  }

  db.ballots.put((id, draw, group.name, user.id), Private(user.id, Ballot { group, ranking }))
}
