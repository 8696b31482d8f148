// The final results, which are where the names appear.
import fields
import server/backend { User }
import ../share/terms { Group, Table }
import ./access
import ./account
import ./contest { Contest }
import ./scoring { Tally }
import ./state { State }

pub data Placing { place: Int, key pot: Int, table: Table, cook: Text, dish: Text, is_yours: Bool }

pub Placing is fields.Fields

pub data Standings { group: Group, ballot_count: Int, placings: List<Placing> }
pub data Results { final: Standings, a: Standings, b: Standings }

// This is none until the final has been counted.
export query get(user: User, db: State, id: Text) -> Results? {
  claim if succeeds {
    db.cookoffs.row(id)?.contest is some(saved) and match (saved.first_round, saved.final) {
      (some(tables), some(last)) => result is some(sent)
        and reports(sent.a, :table_a, tables.a)
        and reports(sent.b, :table_b, tables.b)
        and reports(sent.final, :final, last)
        and credits(sent.a, db, id, saved)
        and credits(sent.b, db, id, saved)
        and credits(sent.final, db, id, saved)
      else => result is none
    }
  }

  finished = access.cookoff(db, user, id).contest
  (final, first_round) = (try finished.final, try finished.first_round)
  Results {
    final: standings(db, user, id, finished, :final, final),
    a: standings(db, user, id, finished, :table_a, first_round.a),
    b: standings(db, user, id, finished, :table_b, first_round.b),
  }
}

// The pots are in the order of the count.
spec fn reports(sent: Standings, group: Group, tally: Tally) -> Bool {
  sent.group == group
    and sent.ballot_count == tally.ballot_count
    and sent.placings.size == tally.scores.size
    and every i in 0..sent.placings.size { reports_place(sent.placings[i], tally, i) }
}

spec fn reports_place(placing: Placing, tally: Tally, index: Int) -> Bool {
  score = tally.scores.get(index) else return false
  placing.place == index + 1 and placing.pot == score.pot
}

// Nobody gets the credit for another cook's pot.
spec fn credits(sent: Standings, db: State, id: Str, finished: Contest) -> Bool {
  every placing in sent.placings { credits_place(placing, db, id, finished) }
}

spec fn credits_place(placing: Placing, db: State, id: Str, finished: Contest) -> Bool {
  any pot in finished.pots {
    pot.number == placing.pot
      and placing.cook == (db.names.row(pot.cook_id) else "")
      and db.entries.row((id, pot.cook_id)) is some(entry)
      and placing.dish == entry.dish.name
  }
}

fn standings(
  db: State,
  user: User,
  id: Str,
  finished: Contest,
  group: Group,
  tally: Tally,
) -> Standings {
  claim reports(result, group, tally) and credits(result, db, id, finished)

  var placings = List<Placing>()
  for index, score in tally.scores {
    pot = finished.pots.first_where(it => it.number == score.pot) else panic("only pots are scored")
    placings.push(Placing {
      place: index + 1,
      pot: pot.number,
      table: pot.table,
      cook: account.name_of(db, pot.cook_id),
      dish: db.dish_in(id, pot).name,
      is_yours: pot.cook_id == user.id,
    })
  }

  Standings { group, ballot_count: tally.ballot_count, placings }
}
