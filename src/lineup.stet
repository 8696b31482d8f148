// What the host does before the tasting: inviting the cooks, and splitting them into two tables.
import unicode
import server/backend { User }
import ../share/terms { Table }
import ./access
import ./account
import ./state { State }

pub data Seat { key cook_id: Text, name: Text, table: Table }

// This has no dishes, since the host may be about to taste them.
pub data Lineup { code: Text, seats: List<Seat> }

export query get(user: User, db: State, id: Text) -> Lineup {
  Lineup { code: access.hosted(db, user, id).code, seats: seats_of(db, id) }
}

fn seats_of(db: State, id: Str) -> List<Seat> {
  seats = db.entries.all().under(id).to_list().map(((key, entry)) => {
    Seat { cook_id: key.1, name: account.name_of(db, key.1), table: entry.table }
  })

  seats.sorted_by(seat => unicode.name_key(seat.name))
}
