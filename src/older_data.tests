// Rows that an earlier release could save, and that today's rules would have refused. No scene can
// make them, so their tests call the mutations directly.
import server/backend { Tx, User }
import server/private_rows { Private }
import server/saved_state
import ../share/details { Details }
import ../share/dish { Dish }
import ../share/terms { Group, Table }
import ./contest { Contest, FirstRound }
import ./scoring { Tally }
import ./state { Ballot, Cookoff, Entry, State }

fn hals(code: Str, contest: Contest) -> Cookoff {
  Cookoff { host_id: "hal", code, details: Details { title: "Fair" }, contest }
}

// Hal is the first of the cooks.
fn enter_cooks(edit db: State, id: Str, count: Int) -> List<(Text, Table)> {
  cooks = List.filled_by(count, i => {
    (if i == 0 { Text("hal") } else { Text("cook{i}") }, Table.all[i % 2])
  })

  for (cook_id, table) in cooks {
    db.entries.insert((id, cook_id), Entry { dish: Dish { name: "Red" }, table })
  }

  cooks
}

// Hal has 51 unfinished cookoffs. He entered "reopened" after its first draw. He's one of the
// twelve cooks of "hurried", and closed its first round on two ballots for each table.
pub fn saved() -> State {
  var db = State {}, tallies = List<Tally>()
  for number in 0..49 { db.cookoffs.insert("{number}", hals("{number}", Contest {})) }

  db.cookoffs.insert("reopened", hals("REOPENED", Contest { draw: 1 }))
  _ = enter_cooks(edit db, "reopened", 7)

  drawn = Contest {}.with_next_draw(enter_cooks(edit db, "hurried", 12), 0)
  for group in [Group.table_a, Group.table_b] {
    ranking = drawn.numbers_left_in(group)
    for judge in drawn.judges_of(group)[..2] {
      db.ballots.insert(("hurried", 1, group.name, judge), Private(judge, Ballot {
        group,
        ranking,
      }))
    }

    tallies.push(scoring.tally(ranking, [ranking, ranking]))
  }

  first_round = FirstRound { a: tallies[0], b: tallies[1] }
  db.cookoffs.insert("hurried", hals("HURRIED", Contest { ..drawn, first_round }))
  db
}

// Makes a change for this user, and holds it to the rules as the server would.
pub fn change_as<E>(edit db: State, user_id: Str, change: fn(User, edit State, edit Tx) fails E) {
  var after = copy db, tx = saved_state.fake_tx(user_id, Moment.epoch(), 0)
  change(backend.fake_user(user_id), edit after, edit tx)
  saved_state.run_rules(db, after, edit tx)
  expect tx.broken_rule is none
  db = after
}
