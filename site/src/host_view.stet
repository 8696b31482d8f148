// A cookoff as its host sees it, until the results.
import calls
import router
import widgets/dialog
import ../../src/cookoffs { Overview }
import ../../src/lineup
import ../../src/rounds { Progress }
import ./invite_card { InviteCard }
import ./lineup_board { LineupBoard }
import ./round_board { RoundBoard }

pub view HostView(cookoff: Overview, progress: Progress) {
  live lineup = Server.lineup.get(cookoff.id)

  <div class="with-side">
    <div>
      if cookoff.stage != :entries {
        <RoundBoard id={cookoff.id} round={cookoff.stage} progress={progress}/>
      } else if @lineup is some(current) {
        <LineupBoard id={cookoff.id} lineup={current}/>
      }
    </div>
    <aside class="stack">
      if cookoff.stage == :entries and @lineup is some(current) {
        <InviteCard cookoff={cookoff} code={current.code}/>
      }
      <Settings cookoff={cookoff}/>
    </aside>
  </div>
}

view Settings(cookoff: Overview) {
  live decision = calls.deciding_on(cookoff.stage)

  fn cancel() {
    is_sure = await dialog.confirm(
      "Cancel {cookoff.details.title}?",
      detail: "Every dish and ballot in it will be deleted, for everyone.",
      accept: "Yes, cancel it",
      decline: "Keep it",
      is_destructive: true,
    )

    if not is_sure { return }
    await Server.cookoffs.cancel(cookoff.id, @decision.seen)
    router.replace("/")
  }

  <div class="row">
    <a class="button small" href="/cookoffs/{cookoff.id}/edit">"Edit details"</a>
    <button class="small ghost" on.click={await cancel()}>"Cancel the cookoff"</button>
  </div>
}
