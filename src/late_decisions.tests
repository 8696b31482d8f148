// A host's decision can arrive late, from a slow network or a question that was left open.
import calls { ExportCall, Seen }
import server/scenarios { stored_rows }
import ./cookoffs
import ./fair { Fair }
import ./lineup
import ./main { play }
import ./rounds

type Decision = start | reopen | close | cancel

// The call that the host's screen would make at this moment.
fn made_now(event: Fair, decision: Decision) -> ExportCall<()> {
  stage = event.host.send(Server.cookoffs.overview(event.id)).stage
  draw = event.host.send(Server.rounds.progress(event.id)).draw
  match decision {
    :start => Server.lineup.start(event.id, Seen.of(event.seats()))
    :reopen => Server.lineup.reopen(event.id, draw)
    :close => Server.rounds.close(event.id, stage)
    :cancel => Server.cookoffs.cancel(event.id, Seen.of(stage))
  }
}

test "once a cookoff has moved on, every earlier decision about it is refused" with scenarios {
  decision = each(Decision.all)
  steps: List<Decision> = [:start, :reopen, :start, :reopen, :start, :close, :close]
  play(() => {
    event = fair.with_cooks(6)
    var held_up = List<ExportCall<()>>()
    for step in steps {
      held_up.push(made_now(event, decision))
      event.host.send(made_now(event, step))
      if step != :reopen { event.all_vote() }

      saved = stored_rows("cookoffs")
      for late in held_up { expect event.host.send(late) fails e and e.kind is :invalid }
      expect stored_rows("cookoffs") == saved
    }
  })
}
