// The final results, with a name for every pot.
import icons { Icon }
import ../../src/results { Placing, Results }
import ./places
import ./pot { PotPicture }
import ./standings_table { StandingsTable }

pub view ResultsView(results: Results) {
  <div class="stack">
    <Podium placings={results.final.placings}/>
    <StandingsTable standings={results.final}/>
    <div class="first-round">
      <StandingsTable standings={results.a}/>
      <StandingsTable standings={results.b}/>
    </div>
    <p class="muted">
      "A pot's total is the sum of its ranks, so the lowest wins. "
      "Equal totals are separated by first places, and then by the lower pot number. "
      "The totals stay secret, since they could give away how someone voted."
    </p>
  </div>
}

view Podium(placings: [Placing]) {
  winner = placings.first() else return

  <div class="card celebration">
    <hgroup>
      <p class="eyebrow">"The cooks have spoken"</p>
      <h2>"{winner.cook} wins with {winner.dish}"</h2>
    </hgroup>
    <ol class="podium">
      for placing in placings if placing.place is some(place) and place <= 3 {
        <li>
          <PotPicture number={placing.pot} table={placing.table}/>
          <strong>{placing.cook}</strong>
          <span class="muted dish">{placing.dish}</span>
          <span class="step">
            if place == 1 { <Icon name={icons.trophy}/> }
            {places.ordinal(place)}
            <small>"Pot {placing.pot}"</small>
          </span>
        </li>
      }
    </ol>
  </div>
}
