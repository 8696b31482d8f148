// Where the host watches the ballots come in, and closes the round.
import widgets/dialog
import ../../share/terms { Phase }
import ../../src/outlook { Outlook }
import ../../src/rounds { Progress, Turnout }
import ./pot { PotPicture }
import ./scratch_button { PutBackButton, ScratchButton }
import ./turnout { TurnoutBar }

pub view RoundBoard(id: Str, progress: Progress, may_scratch: Bool) {
  live is_final = progress.phase.stage == :final

  fn close() {
    // The cookoff may be moved on from another device while the question is open.
    asked_about = progress.phase
    is_sure = await dialog.confirm(
      closing_question(progress.groups),
      detail: closing_detail(progress.outlook),
      accept: "Count them",
    )

    if is_sure { await Server.rounds.close(id, asked_about) }
  }

  <div class="stack">
    <hgroup>
      if @is_final {
        <h2>"On to the final"</h2>
        <p>"Bring these pots together. Everyone who was knocked out ranks them."</p>
      } else {
        <h2>"The tasting is on"</h2>
        <p>"Set these pots out on their tables. The best two from each go to the final."</p>
      }
    </hgroup>
    <div class="tables">
      for turnout in progress.groups {
        <GroupCard id={id} round={progress.phase} turnout={turnout} may_scratch={may_scratch}/>
      }
    </div>
    if progress.refusal is some(reason) { <p class="alert" role="status">{reason}</p> }
    <div class="row">
      <button class="primary" disabled={progress.refusal is not none} on.click={await close()}>
        if @is_final { "Reveal the results" } else { "Close the first round" }
      </button>
    </div>
  </div>
}

fn closing_question(groups: [Turnout]) -> Text {
  missing = groups.sum(turnout => turnout.judge_count - turnout.ballot_count)
  if missing == 0 {
    "Count the ballots?"
  } else {
    "Count with {missing.with_noun("ballot", "ballots")} missing?"
  }
}

const no_going_back = "Nobody can vote in this round afterwards, and its result can't be changed."

fn closing_detail(outlook: Outlook?) -> Text {
  if outlook is some(ahead) and not ahead.is_sure {
    "The final may never be finished, and it can't be reopened. It's only sure of its ballots if this round has {ahead.sure_at}, and {ahead.handed_in} are in. You can wait for more, or reopen entries. {no_going_back}"
  } else {
    no_going_back
  }
}

view GroupCard(id: Str, round: Phase, turnout: Turnout, may_scratch: Bool) {
  <div class="card cloth group-{turnout.group.name}">
    <TurnoutBar turnout={turnout}/>
    <ul class="pots">
      for pot in turnout.pots {
        <li>
          <PotPicture number={pot.number} table={pot.table} is_scratched={pot.is_scratched}/>
          <span class="sr-only">"Pot {pot.number}"</span>
          if pot.cook is some(name) { <span class="cook">{name}</span> }
          if pot.is_scratched {
            <span class="badge danger">"Scratched"</span>
            if may_scratch and pot.is_your_scratch {
              <PutBackButton id={id} round={round} number={pot.number}/>
            }
          } else if may_scratch {
            <ScratchButton id={id} round={round} number={pot.number}/>
          }
        </li>
      }
    </ul>
    if not turnout.awaited.is_empty() {
      <p class="muted awaited">"Waiting for {turnout.awaited.join(", ")}"</p>
    }
  </div>
}
