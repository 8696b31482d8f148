// How the pots of one group placed.
import extra/data_table
import ../../share/terms { finalists_per_table, min_ballots_for_totals }
import ../../src/results { Placing, Standings, TieBreak }
import ./places
import ./pot { PotPicture }

const name_columns: List<data_table.Column> = [
  data_table.column("place", "Place", sortable: false, cell_class: "place"),
  data_table.column("dish", "Dish", sortable: false),
]

const score_columns: List<data_table.Column> = [
  data_table.column("total", "Total", sortable: false, numeric: true, cell_class: "total"),
  data_table.column("firsts", "Firsts", sortable: false, numeric: true, cell_class: "firsts"),
]

pub view StandingsTable(standings: Standings) {
  live has_totals = standings.ballot_count >= min_ballots_for_totals
  live columns = if @has_totals { name_columns + score_columns } else { name_columns }
  live table = data_table.table(
    standings.placings,
    placing => "{placing.pot}",
    @columns,
    query: data_table.Query { page_size: standings.placings.size },
  )

  <div class="card cloth stack standings group-{standings.group.name}">
    <h3>
      "{standings.group.label} "
      <small class="muted">"{standings.ballot_count} ballots"</small>
    </h3>
    <data_table.Table table={@table} label={standings.group.label} cards={false}>
      view cell(placing, field) {
        match field {
          "place" => "{places.ordinal(placing.place)}"
          "dish" => <Entrant
            placing={placing}
            went_through={standings.group != :final and placing.place <= finalists_per_table}
          />
          else => "{@table.cell_text(placing, field)}"
        }
      }
    </data_table.Table>
    if not @has_totals {
      <p class="muted">
        "The totals are hidden, since each judge could work out the other's ballot."
      </p>
    }
  </div>
}

view Entrant(placing: Placing, went_through: Bool) {
  <div class="entrant">
    <PotPicture number={placing.pot} table={placing.table}/>
    <span class="sr-only">"Pot {placing.pot}"</span>
    <div>
      <strong class="dish">{placing.dish}</strong>
      <div class="byline">
        <span class="cook">{placing.cook}</span>
        if placing.is_yours { <span class="badge primary">"You"</span> }
        if went_through { <span class="badge warning">"Finalist"</span> }
      </div>
      if placing.tie_break is some(reason) { <small class="muted tie">{explain(reason)}</small> }
    </div>
  </div>
}

table explain(reason: TieBreak) -> Str {
  :first_places => "Won the tie on first places"
  :pot_number   => "Won the tie on its lower number"
}
