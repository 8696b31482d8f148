// Scratches, put-backs and ballots in any order, against a model of Table A that's written from
// NOTES.md and shares no code with the app's. Hal hosts, and has no dish.
import random
import ../share/details { Details }
import ../share/dish { Dish }
import ../share/terms { Group, Table }
import ./contest { Contest, Pot }
import ./older_data { change_as }
import ./rounds
import ./scratches
import ./state { Cookoff, Entry, State }
import ./tasting

// Cooks are named by their pots' numbers. Table A has 1 to 4, and Table B 5 to 8.
type AtA = Int where 1 <= it <= 4
type AtB = Int where 5 <= it <= 8
type Asker = host | its_cook | another_cook
type Step = scratch(AtA, Asker) | put_back(AtA, Asker) | vote(AtB, u64)

data Model { scratched: Map<Int, Asker> = Map(), ballots: Map<Int, List<Int>> = Map() }

fn Model.left(self) -> List<Int> { [1, 2, 3, 4].filter(pot => not @scratched.has(pot)) }

// Returns whether it's accepted, as the next does.
fn Model.scratch(edit self, pot: Int, asker: Asker) -> Bool {
  if asker == :another_cook { return false }
  if @scratched.has(pot) { return true }
  if @scratched.size == 2 { return false }
  @scratched[pot] = asker
  true
}

fn Model.put_back(edit self, pot: Int, asker: Asker) -> Bool {
  if asker == :another_cook { return false }
  scratcher = @scratched.get(pot) else return true
  if scratcher != asker or @ballots.any((_, ballot) => not ballot.has(pot)) { return false }
  _ = @scratched.swap_remove(pot)
  true
}

fn Model.order(self) -> List<Int> {
  left = @left()
  ballots = @ballots.values().map(ballot => ballot.filter(pot => left.has(pot)))
  left.sorted_by(pot => {
    ranks = ballots.map(ballot => Int(ballot.find(pot) else panic("a ballot lacks a pot")))
    (ranks.sum(), -Int(ranks.count(rank => rank == 0)), pot)
  })
}

fn user_of(asker: Asker, pot: Int) -> Text {
  match asker {
    :host => "hal"
    :its_cook => "{pot}"
    :another_cook => "{pot + 1}"
  }
}

fn eight_pots() -> State {
  pots = List.filled_by(8, i => Pot { number: i + 1, cook_id: "{i + 1}", table: Table.all[i / 4] })
  var db = State {}
  db.cookoffs.insert("fair", Cookoff {
    host_id: "hal",
    code: "FAIR",
    details: Details { title: "Fair" },
    contest: Contest { draw: 1, pots },
  })

  for pot in pots {
    db.entries.insert(("fair", pot.cook_id), Entry { dish: Dish { name: "Red" }, table: pot.table })
  }

  db
}

fn vote(edit db: State, judge: Int, group: Group, ranking: List<Int>) {
  change_as(edit db, "{judge}", (user, it, _) => {
    tasting.hand_in(user, edit it, "fair", 1, group, ranking)
  })
}

test "a table's count follows the model, whatever was scratched and put back" (steps: List<Step>) {
  var db = eight_pots(), model = Model {}
  round = db.cookoffs.get("fair")?.contest.phase() else never
  for step in steps + [Step.vote(5, 0), Step.vote(6, 1)] {
    match step {
      :scratch(pot, asker) => change_as(edit db, user_of(asker, pot), (user, it, _) => {
        is_accepted = model.scratch(pot, asker)
        scratches.add(user, edit it, "fair", round, pot) catch _ {
          expect not is_accepted
          return
        }

        expect is_accepted
      })
      :put_back(pot, asker) => change_as(edit db, user_of(asker, pot), (user, it, _) => {
        is_accepted = model.put_back(pot, asker)
        scratches.put_back(user, edit it, "fair", round, pot) catch _ {
          expect not is_accepted
          return
        }

        expect is_accepted
      })
      :vote(judge, seed) => {
        var rng = random.new(seed), ranking = model.left()
        rng.shuffle(edit ranking)
        vote(edit db, judge, :table_a, ranking)
        model.ballots[judge] = ranking
      }
    }
  }

  for judge in [1, 2] { vote(edit db, judge, :table_b, [5, 6, 7, 8]) }
  change_as(edit db, "hal", (user, it, _) => rounds.close(user, edit it, "fair", round))
  counted = db.cookoffs.get("fair")?.contest.first_round?.a else never
  expect counted.scores.map(score => score.pot) == model.order()
  expect counted.ballot_count == model.ballots.size
}
