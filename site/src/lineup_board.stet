// Where the host splits the cooks into two tables, and starts the tasting.
import avatar { Avatar }
import calls
import icons { Icon }
import extra/sortable
import widgets/dialog
import ../../share/terms { Phase, Table, evens_out, why_moves_are_limited }
import ../../src/lineup { Lineup, Seat }

pub view LineupBoard(id: Str, phase: Phase, lineup: Lineup, may_only_even: Bool) {
  fn start() {
    // allow(unchecked-edit): Cooks arrive as the host watches, so only a later change matters.
    seen = calls.Seen.of(lineup.seats)
    asked_about = phase
    is_sure = await dialog.confirm(
      "Start with {lineup.seats.size} cooks?",
      detail: "Entries close, each pot gets a secret number, and the cooks get their tasting lists.",
      accept: "Start the tasting",
    )

    if is_sure { await Server.lineup.start(id, asked_about, seen) }
  }

  <div class="stack">
    <hgroup>
      <h2>"Split the field"</h2>
      if may_only_even {
        <p>{why_moves_are_limited}</p>
      } else {
        <p>"Each table judges the other. Drag a cook across, or leave it to chance."</p>
      }
    </hgroup>
    <Tables id={id} seats={lineup.seats} may_only_even={may_only_even}/>
    if lineup.refusal is some(reason) { <p class="alert" role="status">{reason}</p> }
    <div class="row">
      <button class="primary" disabled={lineup.refusal is not none} on.click={await start()}>
        "Number the pots"
      </button>
      if not may_only_even {
        <button disabled={lineup.seats.size < 2} on.click={await Server.lineup.shuffle(id)}>
          <Icon name={icons.shuffle}/>
          "Shuffle tables"
        </button>
      }
    </div>
  </div>
}

view Tables(id: Str, seats: [Seat], may_only_even: Bool) {
  // A move shows at once, and goes back if the server refuses it.
  live moved = seats.map(seat => {
    Seat { ..seat, table: Server.lineup.move.pending_for(seat.cook_id)?.table else seat.table }
  })

  live lists = Table.all.map(table => @moved.filter(seat => seat.table == table))
  live board = sortable.board(
    @lists,
    seat => seat.cook_id,
    seat => seat.name,
    on.move: Server.lineup.move(value.id, id, Table.all[value.to.list]),
  )

  <div class="tables">
    for index, table in Table.all key table {
      <div class="card cloth table-{table.name}">
        <h3>
          "{table.label} "
          <small class="muted">{@lists[index].size.with_noun("cook", "cooks")}</small>
        </h3>
        // A column would let any of its rows be dragged.
        if may_only_even {
          can_move = evens_out(@lists[index].size, @lists[1 - index].size)
          <ul class="list" aria-label={table.label}>
            for seat in @lists[index] {
              <li><SeatRow id={id} seat={seat} can_move={can_move}/></li>
            }
          </ul>
        } else {
          <sortable.Column board={@board} index={index} label={table.label} class="seats">
            view row(seat) { <SeatRow id={id} seat={seat} can_move/> }
          </sortable.Column>
        }
        if @lists[index].is_empty() { <p class="muted">"Nobody is here yet."</p> }
      </div>
    }
  </div>
}

view SeatRow(id: Str, seat: Seat, can_move: Bool) {
  live other = if seat.table == :a { Table.b } else { Table.a }

  fn remove() {
    if await dialog.confirm(
      "Remove {seat.name} and their dish?",
      accept: "Remove",
      is_destructive: true,
    ) {
      await Server.lineup.remove(seat.cook_id, id)
    }
  }

  <div class="seat">
    <Avatar name={seat.name}/>
    <span class="name">{seat.name}</span>
    if can_move {
      <button
        class="ghost icon small"
        aria-label="Move {seat.name} to {@other.label}"
        on.click={Server.lineup.move(seat.cook_id, id, @other)}
      >
        <Icon name={icons.arrow_left_right}/>
      </button>
    }
    <button class="ghost icon small" aria-label="Remove {seat.name}" on.click={await remove()}>
      <Icon name={icons.x}/>
    </button>
  </div>
}
