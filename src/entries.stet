// Entering a dish, changing it and withdrawing it.
import calls { Edit }
import server/backend { User }
import ../share/details { Details }
import ../share/dish { Dish }
import ../share/terms { Table, max_cooks, why_host_is_barred }
import ./access
import ./account
import ./state { Cookoff, Entry, State }

// `refusal` says why the user can't enter a dish.
pub data Invitation { id: Text, details: Details, host: Text, has_entered: Bool, refusal: Text? }

export query invitation(user: User, db: State, code: Text) -> Invitation {
  (id, cookoff) = access.by_code(db, code)
  Invitation {
    id,
    details: cookoff.details,
    host: account.name_of(db, cookoff.host_id),
    has_entered: access.own_entry(db, user, id) is not none,
    refusal: entry_refusal(db, user, id, cookoff),
  }
}

fn entry_refusal(db: State, user: User, id: Str, cookoff: Cookoff) -> Text? {
  if access.is_barred_from_entering(user, cookoff) { return why_host_is_barred }
  if not cookoff.takes_entries() {
    return "Entries have closed, since the pots have their numbers."
  }

  if db.entries.count_under(id) >= max_cooks {
    return "This cookoff is full, with {max_cooks} cooks."
  }

  none
}

// Returns the cookoff's id.
export mutation enter(user: User, edit db: State, code: Text, dish: Dish) -> Text {
  (id, cookoff) = access.by_code(db, code)
  if access.own_entry(db, user, id) is not none {
    fail calls.invalid("You already have a dish in this cookoff.")
  }

  if entry_refusal(db, user, id, cookoff) is some(reason) { fail calls.invalid(reason) }
  db.entries.insert((id, user.id), Entry { dish, table: smaller_table(db, id) })
  id
}

fn smaller_table(db: State, id: Str) -> Table {
  entries = db.entries.all().under(id).values()
  if 2 * entries.count(entry => entry.table == :a) > entries.size { :b } else { :a }
}

// A dish can be corrected even while it's being tasted, since an allergen may have been left out.
export mutation change_dish(user: User, edit db: State, id: Text, change: Edit<Dish>) -> Dish {
  access.cookoff(db, user, id).check_not_over()
  entry = access.own_entry(db, user, id) else fail calls.not_found("You haven't entered a dish.")
  dish = change.over(entry.dish)
  db.entries.put((id, user.id), Entry { ..entry, dish })
  dish
}

export mutation withdraw(user: User, edit db: State, id: Text) {
  access.cookoff(db, user, id).check_takes_entries()
  db.entries.remove((id, user.id))
}
