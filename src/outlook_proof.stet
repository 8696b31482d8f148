// The proof that the warning about the final is given whenever it's needed.
import ../share/terms { Group, Part }
import ./contest { Contest }
import ./outlook { has_ranked_a_table }
import ./quorum
import ./state { State }

// If the host wasn't warned in `was`, they can close the final once those of its judges who had
// voted by then have voted in it, whichever pots went through. Nothing calls this.
pub fn unwarned_host_can_close_the_final(
  was: State,
  now: State,
  id: Text,
  first: Contest,
  last: Contest,
  part: Part,
) -> ProofOnly<Bool> {
  claim result

  came =
    last.pots.filter(pot => has_ranked_a_table(was, id, first, pot) and not last.is_in(pot, :final))
  is_the_case = outlook.for_final(was, id, first, part).is_sure
    and last.pots == first.pots
    and last.stage() == :final
    and came.all(pot => now.ballots.has((id, last.draw, Group.final.name, pot.cook_id)))
  if not is_the_case { return proof_only(true) }

  proof contest.final_has_four_pots_at_most(last)
  prove came.size + last.pots.count(pot => last.is_in(pot, :final))
    >= last.pots.count(pot => has_ranked_a_table(was, id, first, pot))
  voters = voters_in(now, id, last, :final)
  proof pigeonhole(came, pot => pot.cook_id, voters)
  refusal = quorum.close_refusal(now, id, last, part)
  proof_only(refusal is none)
}

// Only the proof above calls this.
fn voters_in(db: State, id: Str, current: Contest, group: Group) -> List<Text> {
  claim result.size == db.ballots.count_under((id, current.draw, group.name))
  claim every cook_id: Text {
    db.ballots.row((id, current.draw, group.name, cook_id)) is none or result.has(cook_id)
  }

  db.ballots.all().under((id, current.draw, group.name)).keys().map(key => key.3)
}
