// A pot on a tasting list, with the taster's own note about it.
import storage
import ../../src/tasting { Sample }
import ./pot { PotPicture, Warnings }

// A note never leaves this device. It's still there if its pot reaches the final.
pub view SampleCard(draw_id: Str, sample: Sample) {
  live note = storage.slot<Text>("note/{draw_id}/{sample.number}", "")

  <div class="sample">
    <PotPicture number={sample.number} table={sample.table}/>
    <div class="about">
      <p>
        <strong>"Pot {sample.number}"</strong>
        <Warnings heat={sample.heat} allergens={sample.allergens}/>
      </p>
      <input
        aria-label="Your notes on pot {sample.number}"
        placeholder="Your notes"
        autocomplete="off"
        maxlength="200"
        value={@note.value}
        on.input={@note.set(value)}
      />
    </div>
  </div>
}
