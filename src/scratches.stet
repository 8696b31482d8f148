// Taking a pot out of the tasting while the rest goes on, and putting it back.
import calls
import server/backend { User }
import ../share/terms { Group, Part, Phase, min_pots }
import ./access
import ./contest { Contest, Scratch }
import ./rules
import ./state { Cookoff, State }

// The words that a refusal has for each request.
table Request | verb: Str  | done: Str {
  scratch     | "scratch"  | "scratched"
  put_back    | "put back" | "put back"
}

// Returns the scratch that the user is asking to make or undo. `round` is the one that they're
// looking at, so a late press can't count in another.
fn requested_scratch(
  request: Request,
  user: User,
  asker: Part,
  current: Contest,
  round: Phase,
  number: Int,
) -> Scratch {
  if round != current.phase() {
    fail calls.invalid("The cookoff has moved on, so the pot wasn't {request.done}.")
  }

  // This comes before any other test of the pot, so that a refusal tells a cook nothing about it.
  by = access.scratcher(user, asker, current, number)
    else fail calls.forbidden("You can only {request.verb} your own pot.")
  group = current.open_group_of(number)
    else fail calls.invalid("Pot {number} isn't being ranked now, so it can't be {request.done}.")
  Scratch { pot: number, group, by }
}

// The same checks, for the claims below. Keep the two apart, so that one slip can't change both.
spec fn may_ask(db: State, user_id: Str, id: Str, round: Phase, number: Int, group: Group) -> Bool {
  cookoff = db.cookoffs.row(id) else return false
  (current, has_dish) = (cookoff.contest, db.entries.row((id, user_id)) is not none)
  is_theirs = if has_dish {
    current.pot_of(user_id)?.number == number
  } else {
    cookoff.host_id == user_id
  }

  is_theirs
    and round == current.phase()
    and group.stage == round.stage
    and any pot in current.pots { pot.number == number and current.is_in(pot, group) }
}

// ## Scratching

export mutation add(user: User, edit db: State, id: Text, round: Phase, number: Int) {
  // The rules would let this refuse everything, or scratch another pot or none.
  claim succeeds == can_scratch(old db, user.id, id, round, number)
  claim if succeeds {
    db.cookoffs.row(id)?.contest is some(saved) and any scratch in saved.scratches {
      scratch.pot == number and scratch.group.stage == round.stage
    }
  }

  claim if db.cookoffs.row(id)?.contest is some(saved)
      and (old db).cookoffs.row(id)?.contest is some(was) {
    every scratch in saved.scratches { scratch.pot == number or was.scratches.has(scratch) }
  }

  (cookoff, part) = (access.cookoff(db, user, id), access.part(db, user, id))
  current = cookoff.contest
  scratch = requested_scratch(:scratch, user, part, current, round, number)
  group = scratch.group
  if current.scratched_from(group).has(number) { return }
  if current.numbers_left_in(group).size <= min_pots {
    fail calls.invalid(
      "{group.label} has to keep {min_pots} pots, so pot {number} can't be scratched."
    )
  }

  db.cookoffs.put(id, Cookoff { ..cookoff, contest: current.with_scratch(scratch) })
}

spec fn can_scratch(db: State, user_id: Str, id: Str, round: Phase, number: Int) -> Bool {
  current = db.cookoffs.row(id)?.contest else return false
  any group: Group {
    may_ask(db, user_id, id, round, number, group)
      and (current.scratched_from(group).has(number) or current.numbers_left_in(group).size > 2)
  }
}

// ## Putting back

export mutation put_back(user: User, edit db: State, id: Text, round: Phase, number: Int) {
  // The rules would let this refuse everything, or put back another pot or none.
  claim succeeds == can_put_back(old db, user.id, id, round, number)
  claim identical(db.ballots, (old db).ballots)
  claim if succeeds {
    db.cookoffs.row(id)?.contest is some(saved)
      and (old db).cookoffs.row(id)?.contest is some(was)
      and was.open_group_of(number) is some(group)
      and saved == Contest { ..was, scratches: saved.scratches }
      and every scratch: Scratch {
        saved.scratches.has(scratch)
          == (was.scratches.has(scratch) and (scratch.pot != number or scratch.group != group))
      }
  }

  (cookoff, part) = (access.cookoff(db, user, id), access.part(db, user, id))
  current = cookoff.contest
  scratch = requested_scratch(:put_back, user, part, current, round, number)
  group = scratch.group
  if not current.scratched_from(group).has(number) { return }
  if not access.is_own_scratch(user, part, current, group, number) {
    other = if scratch.by == :cook { "The host" } else { "Its cook" }
    fail calls.forbidden("{other} scratched pot {number}, so only they can put it back.")
  }

  // Such a ballot has to be counted, and only its judge could say where the pot belongs on it.
  if not access.is_on_every_ballot(db, id, current.draw, group, number) {
    fail calls.invalid("A ballot has been handed in without pot {number}, so it can't be put back.")
  }

  db.cookoffs.put(id, Cookoff { ..cookoff, contest: current.without_scratch(scratch) })
}

spec fn can_put_back(db: State, user_id: Str, id: Str, round: Phase, number: Int) -> Bool {
  current = db.cookoffs.row(id)?.contest else return false
  has_dish = db.entries.row((id, user_id)) is not none
  any group: Group {
    may_ask(db, user_id, id, round, number, group) and every scratch in current.scratches {
      if scratch.pot == number and scratch.group == group {
        (scratch.by == :cook) == has_dish
          and rules.every_ballot_places(db, id, current.draw, scratch)
      }
    }
  }
}
