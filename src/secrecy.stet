// Proofs that a reply doesn't depend on a secret. Nothing calls these. Each asks a query, changes
// the secret, and asks again. secrecy.tests tries the same on every route.
import server/backend { User }
import server/private_rows { Private }
import ./state { Ballot, State }
import ./tasting

type Outcome<T, E> = replied(T) | refused(E)

fn outcome<T, E>(ask: fn() -> T fails E) -> Outcome<T, E> {
  :replied(ask() catch failure { return :refused(failure) })
}

// The sheet is the only query that opens a ballot, as main.stet claims.
pub fn sheet_hides_other_ballots(
  edit db: State,
  user: User,
  id: Text,
  key: (Text, Int, Text, Text),
  ballot: Ballot,
) -> ProofOnly<Bool> fails nothing {
  claim result

  voter_id = key.3
  if voter_id == user.id { return proof_only(true) }
  before = outcome(() => tasting.sheet(user, db, id))
  db.ballots.put(key, Private(voter_id, ballot))
  after = outcome(() => tasting.sheet(user, db, id))
  proof_only(identical(before, after))
}
