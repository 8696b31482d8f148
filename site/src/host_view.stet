// A cookoff as its host sees it, until the results.
import calls
import router
import widgets/dialog
import ../../share/terms { Part, Phase, why_moves_are_limited }
import ../../src/cookoffs { Overview }
import ../../src/lineup
import ../../src/outlook { Outlook }
import ../../src/rounds { Progress }
import ./invite_card { InviteCard }
import ./lineup_board { LineupBoard }
import ./round_board { RoundBoard }

pub view HostView(cookoff: Overview, progress: Progress) {
  live lineup = Server.lineup.get(cookoff.id)

  <div class="with-side">
    <div>
      if cookoff.stage != :entries {
        <RoundBoard id={cookoff.id} progress={progress} may_scratch={cookoff.may_scratch_any}/>
      } else if @lineup is some(current) {
        <LineupBoard
          id={cookoff.id}
          phase={progress.phase}
          lineup={current}
          may_only_even={cookoff.may_only_even_tables}
        />
      }
    </div>
    <aside class="stack">
      if cookoff.stage == :entries and @lineup is some(current) {
        <InviteCard cookoff={cookoff} code={current.code}/>
      }
      if cookoff.stage != :entries { <Discretion part={cookoff.part}/> }
      if progress.phase.stage == :first_round {
        <div class="card stack">
          <NoShowAdvice may_scratch_any={cookoff.may_scratch_any} outlook={progress.outlook}/>
          <div><ReopenButton cookoff={cookoff} draw={progress.phase.draw}/></div>
        </div>
      }
      <Settings cookoff={cookoff} phase={progress.phase}/>
    </aside>
  </div>
}

view Discretion(part: Part) {
  <hgroup class="card">
    if part == :host {
      <h3>"Keep this screen to yourself"</h3>
      <p>"You aren't judging, so you alone can see whose pot is whose."</p>
    } else {
      <h3>"You judge blind too"</h3>
      <p>"You have a dish in this, so you can't see whose pot is whose."</p>
    }
  </hgroup>
}

view NoShowAdvice(may_scratch_any: Bool, outlook: Outlook?) {
  <hgroup>
    <h3>"A latecomer, or a no-show?"</h3>
    <p>
      "If a pot is spilled or runs dry, scratching it will do, as long as its table keeps two. The ballots and the numbers stay. "
      if not may_scratch_any { "You have a dish in this, so ask its cook to scratch it." }
    </p>
    <p>
      "A no-show's pot can be scratched too, but a scratched pot's cook still has to judge. "
      if outlook?.sure_at is some(sure_at) {
        <strong>
          "The final is sure of its ballots once this round has {sure_at}, over both tables."
        </strong>
      }
    </p>
    <p>
      "To add a cook, or remove one who isn't coming, you can go back and change the field until this round is counted."
    </p>
  </hgroup>
}

view ReopenButton(cookoff: Overview, draw: Int) {
  fn reopen() {
    asked_about = draw
    var detail = "The ballots so far won't count, and the pots will be numbered afresh when you start again. Any scratched pots will be back in."
    if cookoff.may_only_even_tables {
      detail += " {why_moves_are_limited} If you withdraw, you can't enter again."
    }

    is_sure = await dialog.confirm(
      "Reopen entries?",
      detail: detail,
      accept: "Yes, reopen them",
      is_destructive: true,
    )

    if is_sure { await Server.lineup.reopen(cookoff.id, asked_about) }
  }

  <button class="small" on.click={await reopen()}>"Reopen entries"</button>
}

view Settings(cookoff: Overview, phase: Phase) {
  live decision = calls.deciding_on(phase)

  fn cancel() {
    is_sure = await dialog.confirm(
      "Cancel {cookoff.details.title}?",
      detail: "Every dish and ballot in it will be deleted, for everyone.",
      accept: "Yes, cancel it",
      decline: "Keep it",
      is_destructive: true,
    )

    if not is_sure { return }
    await Server.cookoffs.cancel(cookoff.id, @decision.seen)
    router.replace("/")
  }

  <div class="row">
    <a class="button small" href="/cookoffs/{cookoff.id}/edit">"Edit details"</a>
    <button class="small ghost" on.click={await cancel()}>"Cancel the cookoff"</button>
  </div>
}
