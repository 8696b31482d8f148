// The final results, which are where the names appear.
import fields
import server/backend { User }
import ../share/terms { Group, Scratcher, Table }
import ./access
import ./account
import ./contest { Contest, Scratch }
import ./scoring { Tally }
import ./state { State }

// A pot has a `place`, or else it was scratched.
pub data Placing {
  place: Int?,
  scratched_by: Scratcher?,
  key pot: Int,
  table: Table,
  cook: Text,
  dish: Text,
  is_yours: Bool,
}

pub Placing is fields.Fields

pub data Standings {
  group: Group,
  ballot_count: Int,
  placings: List<Placing>,
  scratched: List<Placing>,
}

pub data Results { final: Standings, a: Standings, b: Standings }

// This is none until the final has been counted.
export query get(user: User, db: State, id: Text) -> Results? {
  claim if succeeds {
    db.cookoffs.row(id)?.contest is some(saved) and match (saved.first_round, saved.final) {
      (some(tables), some(last)) => result is some(sent)
        and reports(sent.a, :table_a, tables.a)
        and reports(sent.b, :table_b, tables.b)
        and reports(sent.final, :final, last)
        and lists_scratches(sent.a, saved.scratches_in(:table_a))
        and lists_scratches(sent.b, saved.scratches_in(:table_b))
        and lists_scratches(sent.final, saved.scratches_in(:final))
        and credits(sent.a, db, id, saved)
        and credits(sent.b, db, id, saved)
        and credits(sent.final, db, id, saved)
      else => result is none
    }
  }

  finished = access.cookoff(db, user, id).contest
  (final, first_round) = (try finished.final, try finished.first_round)
  Results {
    final: standings(db, user, id, finished, :final, final),
    a: standings(db, user, id, finished, :table_a, first_round.a),
    b: standings(db, user, id, finished, :table_b, first_round.b),
  }
}

// The pots are in the order of the count.
spec fn reports(sent: Standings, group: Group, tally: Tally) -> Bool {
  sent.group == group
    and sent.ballot_count == tally.ballot_count
    and sent.placings.size == tally.scores.size
    and every i in 0..sent.placings.size { reports_place(sent.placings[i], tally, i) }
}

spec fn reports_place(placing: Placing, tally: Tally, index: Int) -> Bool {
  score = tally.scores.get(index) else return false
  placing.place == index + 1 and placing.scratched_by is none and placing.pot == score.pot
}

spec fn lists_scratches(sent: Standings, scratches: [Scratch]) -> Bool {
  sent.scratched.size == scratches.size and every i in 0..scratches.size {
    sent.scratched[i].pot == scratches[i].pot
      and sent.scratched[i].place is none
      and sent.scratched[i].scratched_by == scratches[i].by
  }
}

// Nobody gets the credit for another cook's pot.
spec fn credits(sent: Standings, db: State, id: Str, finished: Contest) -> Bool {
  every placing in sent.placings { credits_place(placing, db, id, finished) }
    and every placing in sent.scratched { credits_place(placing, db, id, finished) }
}

spec fn credits_place(placing: Placing, db: State, id: Str, finished: Contest) -> Bool {
  any pot in finished.pots {
    pot.number == placing.pot
      and placing.cook == (db.names.row(pot.cook_id) else "")
      and db.entries.row((id, pot.cook_id)) is some(entry)
      and placing.dish == entry.dish.name
  }
}

fn standings(
  db: State,
  user: User,
  id: Str,
  finished: Contest,
  group: Group,
  tally: Tally,
) -> Standings {
  claim reports(result, group, tally) and credits(result, db, id, finished)
  claim lists_scratches(result, finished.scratches_in(group))

  var placings = List<Placing>()
  for index, score in tally.scores {
    placings.push(placing_of(db, user, id, finished, score.pot, place: index + 1))
  }

  scratched = finished.scratches_in(group).map(scratch => {
    placing_of(db, user, id, finished, scratch.pot, scratched_by: scratch.by)
  })

  Standings { group, ballot_count: tally.ballot_count, placings, scratched }
}

fn placing_of(
  db: State,
  user: User,
  id: Str,
  finished: Contest,
  number: Int,
  place: Int? = none,
  scratched_by: Scratcher? = none,
) -> Placing {
  claim result.pot == number and result.place == place and result.scratched_by == scratched_by
  claim credits_place(result, db, id, finished)

  pot = finished.pots.first_where(it => it.number == number)
    else panic("only pots are scored or scratched")
  Placing {
    place,
    scratched_by,
    pot: pot.number,
    table: pot.table,
    cook: account.name_of(db, pot.cook_id),
    dish: db.dish_in(id, pot).name,
    is_yours: pot.cook_id == user.id,
  }
}
