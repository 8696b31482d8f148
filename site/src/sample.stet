// A pot on a tasting list, with the taster's own note about it.
import json
import storage
import ../../src/tasting { Sample }
import ./pot { PotPicture, Warnings }

// A note never leaves this device. It's still there if its pot reaches the final.
pub view SampleCard(draw_id: Str, sample: Sample) {
  live name = Text("note/{draw_id}/{sample.number}")
  live note = storage.slot<Text>(@name, "")

  // Text that's typed into a view's slot counts as unsaved, and is quoted in a warning if the view
  // goes. So the slot only hears of it from the device, unless the device has refused it.
  fn save(text: Text) {
    if @note.has_failed or not Storage.set(:local, @name, json.encode(text)) { @note.set(text) }
  }

  <div class="sample">
    <PotPicture number={sample.number} table={sample.table}/>
    <div class="about">
      <p>
        <strong>"Pot {sample.number}"</strong>
        <Warnings heat={sample.heat} allergens={sample.allergens}/>
      </p>
      <input
        aria-label="Your notes on pot {sample.number}"
        placeholder="Your notes"
        autocomplete="off"
        maxlength="200"
        value={@note.value}
        on.input={save(value)}
      />
    </div>
  </div>
}
