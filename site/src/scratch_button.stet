// Scratches a pot, after asking.
import widgets/dialog
import ../../share/terms { Phase }
import ../../src/scratches

pub view ScratchButton(id: Str, round: Phase, number: Int) {
  fn scratch() {
    // The cookoff may be moved on from another device while the question is open.
    (asked_about, pot) = (round, number)
    is_sure = await dialog.confirm(
      "Scratch pot {pot}?",
      detail: "It will be struck from every ballot in this round, and get no place. This can't be undone.",
      accept: "Scratch it",
      decline: "Keep it",
      is_destructive: true,
    )

    if is_sure { await Server.scratches.add(id, asked_about, pot) }
  }

  <button class="small" aria-label="Scratch pot {number}" on.click={await scratch()}>
    "Scratch"
  </button>
}
