// The warning about the final, which needs ballots from cooks who may not all have come.
// outlook_proof.stet shows that a host who isn't warned can close it.
import ../share/terms { Group, Part, finalist_count }
import ./contest { Contest, Pot }
import ./quorum
import ./state { State }

// The final is sure of its ballots once the first round has `sure_at`, over both tables. It has
// `handed_in` so far.
pub data Outlook { sure_at: Int, handed_in: Int, is_sure: Bool }

// Nobody knows yet whose pots go through, so this allows for every finalist being one who voted.
pub fn for_final(db: State, id: Str, current: Contest, part: Part) -> Outlook {
  // It's four more than the fewest ballots that the final could close on.
  claim every voted: Int {
    (voted + 4 >= result.sure_at)
      == quorum.are_enough(voted, current.pots.size - 4, part == :cooking_host)
  }

  claim result.handed_in == current.pots.count(pot => has_ranked_a_table(db, id, current, pot))
  claim result.is_sure == (result.handed_in >= result.sure_at)

  sure_at = quorum.ballots_needed(Int(current.pots.size) - finalist_count, part) + finalist_count
  handed_in = current.pots.count(pot => has_ranked_a_table(db, id, current, pot))
  Outlook { sure_at, handed_in, is_sure: handed_in >= sure_at }
}

pub fn has_ranked_a_table(db: State, id: Str, current: Contest, pot: Pot) -> Bool {
  // The claims and the code both call this, so no other claim would notice a mistake in it.
  claim every group: Group {
    if group.stage == :first_round and not current.is_in(pot, group) {
      result == (db.ballots.row((id, current.draw, group.name, pot.cook_id)) is not none)
    }
  }

  other = if pot.table == :a { Group.table_b } else { Group.table_a }
  db.ballots.has((id, current.draw, other.name, pot.cook_id))
}
