// The order on a cook's ballot paper. The server has their saved ballot, and this device may have a
// draft, which is an order that they haven't handed in.
// - The draft shows if there is one, and otherwise the saved ballot.
// - The order that shows counts as in if it's the saved ballot, and no ballot is on its way.
// - The draft goes when a move, or the end of a hand-in, leaves it in by that same test. If it
//   stayed, it would hide a ballot from another device, and the place of a pot that's put back.
import json { Json }
import storage
import ../../share/terms { closed_up }
import ../../src/tasting { TastingList }

// This keeps the pots that are scratched from it, so one that's put back has its old place.
pub data Draft { order: List<Int>? = none }
pub Draft is Json

// Only this reads or changes the `draft`. Its caller makes the slot, because with one made here,
// `stet build` wrongly reports that the claim in lineup.stet's `Start.save` is broken.
pub helper ballot_order(id: Str, list: TastingList, draft: storage.slot<Draft>) {
  // The pots that are placed and not scratched, with the best first.
  pub live shown = closed_up(draft.value.order else list.ballot else [], list.scratched)
  pub live is_in = counts_as_in(@shown, list.ballot)

  // A ballot that's on its way is about to replace the `saved` one.
  fn counts_as_in(order: [Int], saved: List<Int>?) -> Bool {
    not is_sending() and saved is some(ballot) and order == closed_up(ballot, list.scratched)
  }

  pub fn place_last(number: Int) {
    draft.set(Draft { order: (draft.value.order else @shown) + [number] })
  }

  pub fn rearrange(order: List<Int>) {
    draft.set(if counts_as_in(order, list.ballot) { Draft {} } else { Draft { order } })
  }

  pub fn hand_in() {
    (sent, earlier) = (copy @shown, copy list.ballot)
    await Server.tasting.hand_in(id, list.draw, list.group, sent) catch error {
      // After any other failure the earlier ballot stands. After this one the server may have
      // either, so a draft of the earlier order may be a correction, and has to stay.
      if error.kind is not :uncertain { drop_draft_if_in(earlier) }
      fail error
    }

    drop_draft_if_in(sent)
  }

  // The view may have gone during the hand-in. Its `list` is then out of date, so this is told
  // what's `saved`, and its successor may have changed the draft or be sending it.
  fn drop_draft_if_in(saved: List<Int>?) {
    if saved is none or is_sending() { return }
    draft.read_again()
    if counts_as_in(@shown, saved) { draft.set(Draft {}) }
  }
}

fn is_sending() -> Bool { not Server.tasting.hand_in.pending.is_empty() }
