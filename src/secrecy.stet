// Proofs that a reply doesn't depend on a secret. Nothing calls these. Each asks a query, changes
// the secret, and asks again. secrecy.tests tries the same on every route.
import server/backend { User }
import server/private_rows { Private }
import ../share/dish { DishName }
import ../share/terms { Phase }
import ./contest { Contest, Scratch }
import ./cookoffs
import ./lineup
import ./results
import ./rounds
import ./scratches
import ./state { Ballot, State }
import ./tasting

type Outcome<T, E> = replied(T) | refused(E)

fn outcome<T, E>(ask: fn() -> T fails E) -> Outcome<T, E> {
  :replied(ask() catch failure { return :refused(failure) })
}

// The sheet is the only query that opens a ballot, as main.stet claims.
pub fn sheet_hides_other_ballots(
  edit db: State,
  user: User,
  id: Text,
  key: (Text, Int, Text, Text),
  ballot: Ballot,
) -> ProofOnly<Bool> fails nothing {
  claim result

  voter_id = key.3
  if voter_id == user.id { return proof_only(true) }
  before = outcome(() => tasting.sheet(user, db, id))
  db.ballots.put(key, Private(voter_id, ballot))
  after = outcome(() => tasting.sheet(user, db, id))
  proof_only(identical(before, after))
}

// The host's list of cooks is the same whoever has which pot, and however the rounds went.
pub fn lineup_hides_the_draw(
  edit db: State,
  user: User,
  id: Text,
  other: Contest,
) -> ProofOnly<Bool> fails nothing {
  claim result

  var cookoff = db.cookoffs.get(id) else return proof_only(true)
  before = outcome(() => lineup.get(user, db, id))
  cookoff.contest = other
  db.cookoffs.put(id, cookoff)
  after = outcome(() => lineup.get(user, db, id))
  proof_only(identical(before, after))
}

// A tasting list is the same whatever its dishes are called.
pub fn sheet_hides_dish_names(
  edit db: State,
  user: User,
  id: Text,
  cook_id: Text,
  name: DishName,
) -> ProofOnly<Bool> fails nothing {
  claim result

  var entry = db.entries.get((id, cook_id)) else return proof_only(true)
  before = outcome(() => tasting.sheet(user, db, id))
  entry.dish.name = name
  db.entries.put((id, cook_id), entry)
  after = outcome(() => tasting.sheet(user, db, id))
  proof_only(identical(before, after))
}

// A cook who tries to put back another's pot gets the same answer, whoever has scratched what.
pub fn put_back_hides_scratches(
  edit db: State,
  user: User,
  id: Text,
  round: Phase,
  number: Int,
  others: List<Scratch>,
) -> ProofOnly<Bool> fails nothing {
  claim result

  var cookoff = db.cookoffs.get(id) else return proof_only(true)
  if not db.entries.has((id, user.id)) or cookoff.contest.pot_of(user.id)?.number == number {
    return proof_only(true)
  }

  before = outcome(() => scratches.put_back(user, edit db, id, round, number))
  cookoff.contest.scratches = others
  db.cookoffs.put(id, cookoff)
  after = outcome(() => scratches.put_back(user, edit db, id, round, number))
  proof_only(identical(before, after))
}
