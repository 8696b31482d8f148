// Taking a pot out of the tasting while the rest goes on, and putting it back.
import calls
import server/backend { User }
import ../share/terms { Group, Phase, min_pots }
import ./access
import ./contest { Contest, Scratch }
import ./rules
import ./state { Cookoff, State }

// `round` is the one that the user is looking at, so a late press can't scratch from another.
export mutation add(user: User, edit db: State, id: Text, round: Phase, number: Int) {
  // The rules would let this refuse everything, or scratch another pot or none.
  claim succeeds == can_scratch(old db, user.id, id, round, number)
  claim if succeeds {
    db.cookoffs.row(id)?.contest is some(saved) and any scratch in saved.scratches {
      scratch.pot == number and scratch.group.stage == round.stage
    }
  }

  claim if db.cookoffs.row(id)?.contest is some(saved)
      and (old db).cookoffs.row(id)?.contest is some(was) {
    every scratch in saved.scratches { scratch.pot == number or was.scratches.has(scratch) }
  }

  cookoff = access.cookoff(db, user, id)
  current = cookoff.contest
  if round != current.phase() {
    fail calls.invalid("The cookoff has moved on, so the pot wasn't scratched.")
  }

  // This comes before any other test of the pot, so that a refusal tells a cook nothing about it.
  by = access.scratcher(user, access.part(db, user, id), current, number)
    else fail calls.forbidden("You can only scratch your own pot.")
  group = current.open_group_of(number)
    else fail calls.invalid("Pot {number} isn't being ranked now, so it can't be scratched.")
  if current.scratched_from(group).has(number) { return }
  if current.numbers_left_in(group).size <= min_pots {
    fail calls.invalid(
      "{group.label} has to keep {min_pots} pots, so pot {number} can't be scratched."
    )
  }

  scratched = current.with_scratch(Scratch { pot: number, group, by })
  db.cookoffs.put(id, Cookoff { ..cookoff, contest: scratched })
}

spec fn can_scratch(db: State, user_id: Str, id: Str, round: Phase, number: Int) -> Bool {
  cookoff = db.cookoffs.row(id) else return false
  (current, has_dish) = (cookoff.contest, db.entries.row((id, user_id)) is not none)
  is_theirs = if has_dish {
    current.pot_of(user_id)?.number == number
  } else {
    cookoff.host_id == user_id
  }

  is_theirs and round == current.phase() and any group: Group {
    group.stage == round.stage
      and any pot in current.pots { pot.number == number and current.is_in(pot, group) }
      and (current.scratched_from(group).has(number) or current.numbers_left_in(group).size > 2)
  }
}

// `round` is the one that the user is looking at, so a late press can't undo a scratch in another.
export mutation put_back(user: User, edit db: State, id: Text, round: Phase, number: Int) {
  // The rules would let this refuse everything, or put back another pot or none.
  claim succeeds == can_put_back(old db, user.id, id, round, number)
  claim identical(db.ballots, (old db).ballots)
  claim if succeeds {
    db.cookoffs.row(id)?.contest is some(saved)
      and (old db).cookoffs.row(id)?.contest is some(was)
      and was.open_group_of(number) is some(group)
      and saved == Contest { ..was, scratches: saved.scratches }
      and every scratch: Scratch {
        saved.scratches.has(scratch)
          == (was.scratches.has(scratch) and (scratch.pot != number or scratch.group != group))
      }
  }

  cookoff = access.cookoff(db, user, id)
  current = cookoff.contest
  if round != current.phase() {
    fail calls.invalid("The cookoff has moved on, so the pot wasn't put back.")
  }

  // This comes before any other test of the pot, so that a refusal tells a cook nothing about it.
  by = access.scratcher(user, access.part(db, user, id), current, number)
    else fail calls.forbidden("You can only put back your own pot.")
  group = current.open_group_of(number)
    else fail calls.invalid("Pot {number} isn't being ranked now, so it can't be put back.")
  if not current.scratched_from(group).has(number) { return }

  scratch = Scratch { pot: number, group, by }
  if access.is_anothers_scratch(current, scratch) {
    other = if by == :cook { "The host" } else { "Its cook" }
    fail calls.forbidden("{other} scratched pot {number}, so only they can put it back.")
  }

  // Such a ballot has to be counted, and only its judge could say where the pot belongs on it.
  if not access.is_on_every_ballot(db, id, current.draw, group, number) {
    fail calls.invalid("A ballot has been handed in without pot {number}, so it can't be put back.")
  }

  db.cookoffs.put(id, Cookoff { ..cookoff, contest: current.without_scratch(scratch) })
}

spec fn can_put_back(db: State, user_id: Str, id: Str, round: Phase, number: Int) -> Bool {
  cookoff = db.cookoffs.row(id) else return false
  (current, has_dish) = (cookoff.contest, db.entries.row((id, user_id)) is not none)
  is_theirs = if has_dish {
    current.pot_of(user_id)?.number == number
  } else {
    cookoff.host_id == user_id
  }

  is_theirs and round == current.phase() and any group: Group {
    group.stage == round.stage
      and any pot in current.pots { pot.number == number and current.is_in(pot, group) }
      and every scratch in current.scratches {
        if scratch.pot == number and scratch.group == group {
          (scratch.by == :cook) == has_dish
            and rules.every_ballot_places(db, id, current.draw, scratch)
        }
      }
  }
}
