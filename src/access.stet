// Who may see and do what. Queries and mutations get their rows from these functions, and don't
// test the user themselves.
import server/backend { User }
import ./state { Cookoff, State }

// The cookoffs that the user hosts, each with its id.
pub fn own_cookoffs(db: State, user: User) -> List<(Text, Cookoff)> {
  db.cookoffs.all_with_key(it => it.host, user.id).to_list()
}
