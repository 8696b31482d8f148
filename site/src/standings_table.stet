// How the pots of one group placed.
import extra/data_table
import ../../share/terms { Group, finalists_per_table }
import ../../src/results { Placing, Standings }
import ./places
import ./pot { PotPicture }

const columns: List<data_table.Column> = [
  data_table.column("finish", "Place", sortable: false, cell_class: "place"),
  data_table.column("dish", "Dish", sortable: false),
]

pub view StandingsTable(standings: Standings) {
  live rows = standings.placings + standings.scratched
  live table = data_table.table(
    @rows,
    placing => "{placing.pot}",
    columns,
    query: data_table.Query { page_size: @rows.size },
  )

  <div class="card cloth stack standings group-{standings.group.name}">
    <h3>
      "{standings.group.label} "
      <small class="muted">"{standings.ballot_count} ballots"</small>
    </h3>
    <data_table.Table table={@table} label={standings.group.label} cards={false}>
      view cell(placing, field) {
        if field != "finish" {
          <Entrant placing={placing} group={standings.group}/>
        } else if placing.finish is :placed(place) {
          "{places.ordinal(place)}"
        }
      }
    </data_table.Table>
  </div>
}

view Entrant(placing: Placing, group: Group) {
  went_through =
    group != :final and placing.finish is :placed(place) and place <= finalists_per_table

  <div class="entrant">
    <PotPicture
      number={placing.pot}
      table={placing.table}
      is_scratched={placing.finish is :scratched(_)}
    />
    <span class="sr-only">"Pot {placing.pot}"</span>
    <div>
      <strong class="dish">{placing.dish}</strong>
      <div class="byline">
        <span class="cook">{placing.cook}</span>
        if placing.is_yours { <span class="badge primary">"You"</span> }
        if went_through { <span class="badge warning">"Finalist"</span> }
        if placing.finish is :scratched(by) { <span class="badge">{by.label}</span> }
      </div>
    </div>
  </div>
}
