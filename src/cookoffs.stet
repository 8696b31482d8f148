// Setting up a cookoff, and finding your own.
import calls { Edit, Seen }
import server/backend { After, Tx, User }
import ../share/details { Details }
import ../share/dish { Dish }
import ../share/terms { Part, Phase, Stage }
import ./access
import ./account
import ./codes
import ./state { Cookoff, State }

// What everyone who takes part in a cookoff may know about it, with the user's own part and dish.
pub data Overview {
  key id: Text,
  details: Details,
  host: Text,
  stage: Stage,
  cook_count: Int,
  part: Part,
  dish: Dish?,
  is_barred_from_entering: Bool,
  may_only_even_tables: Bool,
  may_scratch_any: Bool,
}

export query overview(user: User, db: State, id: Text) -> Overview {
  (cookoff, part) = (access.cookoff(db, user, id), access.part(db, user, id))
  Overview {
    id,
    details: cookoff.details,
    host: account.name_of(db, cookoff.host_id),
    stage: cookoff.contest.stage(),
    cook_count: db.entries.count_under(id),
    part,
    dish: access.own_entry(db, user, id)?.dish,
    is_barred_from_entering: access.is_barred_from_entering(user, cookoff),
    may_only_even_tables: access.may_only_even_tables(part, cookoff.contest),
    may_scratch_any: access.may_scratch_any(part),
  }
}

export query mine(user: User, db: State) -> List<Overview> {
  access.cookoff_ids(db, user).map(id => overview(user, db, id))
}

// A transaction can't make a random code, so that's done first. The result is the cookoff's id.
export mutation create(_user: User, details: Details) -> After<NewCookoff, Text> {
  After(NewCookoff { details, code: codes.new() })
}

const max_unfinished = 50

data NewCookoff { details: Details, code: Text }

NewCookoff is backend.Change {
  fn save(self, user: User, edit db: State, edit tx: Tx) -> Text {
    if db.unfinished_count(user.id) >= max_unfinished {
      fail calls.invalid(
        "You can host up to {max_unfinished} unfinished cookoffs. Finish or cancel one to make room for another."
      )
    }

    id = tx.new_id()
    db.cookoffs.insert(id, Cookoff { host_id: user.id, code: @code, details: @details })
    id
  }
}

// For when the code has reached someone that it shouldn't have.
export mutation replace_code(_user: User, id: Text) -> After<NewCode, ()> {
  After(NewCode { id, code: codes.new() })
}

data NewCode { id: Text, code: Text }

NewCode is backend.Change {
  fn save(self, user: User, edit db: State, edit _tx: Tx) {
    cookoff = access.hosted(db, user, @id)
    cookoff.check_not_over()
    db.cookoffs.put(@id, Cookoff { ..cookoff, code: @code })
  }
}

export query details_to_edit(user: User, db: State, id: Text) -> Details {
  access.hosted(db, user, id).details
}

export mutation change_details(
  user: User,
  edit db: State,
  id: Text,
  change: Edit<Details>,
) -> Details {
  cookoff = access.hosted(db, user, id)
  cookoff.check_not_over()
  details = change.over(cookoff.details)
  db.cookoffs.put(id, Cookoff { ..cookoff, details })
  details
}

export mutation cancel(user: User, edit db: State, id: Text, seen: Seen<Phase>) {
  cookoff = access.hosted(db, user, id)
  cookoff.check_not_over()
  seen.check_unchanged(
    cookoff.contest.phase(),
    message: "The cookoff has moved on, so it wasn't canceled.",
  )
  _ = db.ballots.remove_range(:under(id))
  _ = db.entries.remove_range(:under(id))
  db.cookoffs.remove(id)
}
