// How many of a group's ballots are in.
import ../../src/rounds { Turnout }

pub view TurnoutBar(turnout: Turnout) {
  <div class="turnout group-{turnout.group.name}">
    <p>
      <strong>"{turnout.group.label} "</strong>
      <span class="muted">"{turnout.ballot_count} of {turnout.judge_count} ballots"</span>
    </p>
    <div class="slips" aria-hidden="true">
      for slip in 0..turnout.judge_count key slip {
        <span class.filled={slip < turnout.ballot_count}></span>
      }
    </div>
  </div>
}
