// The buttons that scratch a pot, after asking, and put it back.
import widgets/dialog
import ../../share/terms { Phase }
import ../../src/scratches

pub view ScratchButton(id: Str, round: Phase, number: Int) {
  fn scratch() {
    // The cookoff may be moved on from another device while the question is open.
    (asked_about, pot) = (round, number)
    is_sure = await dialog.confirm(
      "Scratch pot {pot}?",
      detail: "It will be struck from every ballot in this round, and get no place. You can put it back until the round closes, or until a judge hands in a ballot without it.",
      accept: "Scratch it",
      decline: "Keep it",
      is_destructive: true,
    )

    if is_sure { await Server.scratches.add(id, asked_about, pot) }
  }

  <button class="small" aria-label="Scratch pot {number}" on.click={await scratch()}>
    "Scratch"
  </button>
}

pub view PutBackButton(id: Str, round: Phase, number: Int) {
  <button
    class="small"
    aria-label="Put back pot {number}"
    on.click={await Server.scratches.put_back(id, round, number)}
  >
    "Put back"
  </button>
}
