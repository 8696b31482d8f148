// How the pots of one group placed.
import extra/data_table
import ../../share/terms { finalists_per_table }
import ../../src/results { Placing, Standings }
import ./places
import ./pot { PotPicture }

const columns: List<data_table.Column> = [
  data_table.column("place", "Place", sortable: false, cell_class: "place"),
  data_table.column("dish", "Dish", sortable: false),
]

pub view StandingsTable(standings: Standings) {
  live rows = standings.placings + standings.scratched
  live table = data_table.table(
    @rows,
    placing => "{placing.pot}",
    columns,
    query: data_table.Query { page_size: @rows.size },
  )

  <div class="card cloth stack standings group-{standings.group.name}">
    <h3>
      "{standings.group.label} "
      <small class="muted">"{standings.ballot_count} ballots"</small>
    </h3>
    <data_table.Table table={@table} label={standings.group.label} cards={false}>
      view cell(placing, field) {
        match field {
          "place" => if placing.place is some(place) { "{places.ordinal(place)}" }
          else => <Entrant
            placing={placing}
            went_through={
              standings.group != :final
                and placing.place is some(place)
                and place <= finalists_per_table
            }
          />
        }
      }
    </data_table.Table>
  </div>
}

view Entrant(placing: Placing, went_through: Bool) {
  <div class="entrant">
    <PotPicture
      number={placing.pot}
      table={placing.table}
      is_scratched={placing.scratched_by is not none}
    />
    <span class="sr-only">"Pot {placing.pot}"</span>
    <div>
      <strong class="dish">{placing.dish}</strong>
      <div class="byline">
        <span class="cook">{placing.cook}</span>
        if placing.is_yours { <span class="badge primary">"You"</span> }
        if went_through { <span class="badge warning">"Finalist"</span> }
        if placing.scratched_by is some(by) { <span class="badge">{by.label}</span> }
      </div>
    </div>
  </div>
}
