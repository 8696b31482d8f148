// A host's decision can arrive late, from a slow network or a question that was left open.
import calls { ExportCall, Seen }
import test_tabs
import server/scenarios { stored_rows, wait }
import ./cookoffs
import ./fair { Fair }
import ./lineup
import ./main { play }
import ./rounds

type Decision = start | reopen | close | cancel

// The call that the host's screen would make at this moment.
fn made_now(event: Fair, decision: Decision) -> ExportCall<()> {
  phase = event.phase()
  match decision {
    :start => event.starting()
    :reopen => Server.lineup.reopen(event.id, phase.draw)
    :close => Server.rounds.close(event.id, phase)
    :cancel => Server.cookoffs.cancel(event.id, Seen.of(phase))
  }
}

test "once a cookoff has moved on, every earlier decision about it is refused" with scenarios {
  decision = each(Decision.all)
  steps: List<Decision> = [:start, :reopen, :start, :reopen, :start, :close, :close]
  play(() => {
    event = fair.with_cooks(6)
    var held_up = List<ExportCall<()>>()
    for step in steps {
      held_up.push(made_now(event, decision))
      event.host.send(made_now(event, step))
      if step != :reopen { event.all_vote() }

      saved = stored_rows("cookoffs")
      for late in held_up { expect event.host.send(late) fails e and e.kind is :invalid }
      expect stored_rows("cookoffs") == saved
    }
  })
}

test "a question that was left open doesn't start or cancel a reopened cookoff"
    with scenarios, test_tabs {
  (button, answer) =
    each(("Number the pots", "Start the tasting"), ("Cancel the cookoff", "Yes, cancel it"))
  play(() => {
    event = fair.with_cooks(6)
    tab = event.open_as(event.host)
    tab.click(button)
    event.start()
    event.host.send(made_now(event, :reopen))
    wait(2s)
    saved = stored_rows("cookoffs")
    tab.click(answer)
    expect stored_rows("cookoffs") == saved

    tab.click(button)
    tab.click(answer)
    expect stored_rows("cookoffs") != saved
  })
}
