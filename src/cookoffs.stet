// Setting up a cookoff, and finding your own.
import server/backend { Tx, User }
import ../share/details { Details }
import ./access
import ./account
import ./state { Cookoff, State }

// What everyone who takes part in a cookoff may know about it.
pub data Overview { key id: Text, details: Details, host: Text }

fn overview_of(db: State, id: Str, cookoff: Cookoff) -> Overview {
  Overview { id, details: cookoff.details, host: account.name_of(db, cookoff.host_id) }
}

// Gives the newest first.
export query mine(user: User, db: State) -> List<Overview> {
  access.own_cookoffs(db, user).reversed().map(((id, cookoff)) => overview_of(db, id, cookoff))
}

export mutation create(user: User, edit db: State, edit tx: Tx, details: Details) -> Text {
  id = tx.new_id()
  db.cookoffs.insert(id, Cookoff { host_id: user.id, details })
  id
}
