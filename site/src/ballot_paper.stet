// A cook's tasting list, which they turn into a ballot by placing each pot.
import icons { Icon }
import storage
import extra/sortable { Sortable }
import ../../share/terms { scratch_notice }
import ../../src/tasting { Sample, TastingList }
import ./ballot_order { Draft, ballot_order }
import ./places
import ./sample { SampleCard }

// A slot reads its name once, so give this view the list's draw and group as its `key`.
pub view BallotPaper(id: Str, list: TastingList) {
  live draw_id = Text("{id}/{list.draw}")
  live draft = storage.slot("draft/{@draw_id}/{list.group.name}", Draft {})
  live order = ballot_order(id, list, @draft)
  live placed =
    @order.shown.filter_map(number => list.samples.first_where(it => it.number == number))
  live unplaced = list.samples.filter(sample => not @order.shown.has(sample.number))

  <div class="card cloth stack group-{list.group.name}">
    <hgroup>
      <h2>"Your tasting list: {list.group.label}"</h2>
      <p>
        "Taste every pot, and put it on your ballot."
        if not list.has_few_judges { " Nobody else will see how you ranked them." }
      </p>
    </hgroup>
    if list.has_few_judges {
      <p class="alert warning">"With so few judges, the results may reveal how you voted."</p>
    }
    if not list.scratched.is_empty() {
      <p class="alert" role="status">
        "{scratch_notice(list.scratched)} Your order for the others stays as it was."
      </p>
    }
    if not @unplaced.is_empty() {
      <Unplaced draw_id={@draw_id} samples={@unplaced} on.place={@order.place_last(value)}/>
    }
    <h3>"Your ballot, best first"</h3>
    <Ranking draw_id={@draw_id} placed={@placed} on.reorder={@order.rearrange(value)}/>
    <div class="row">
      <button
        class="primary"
        disabled={@order.is_in or not @unplaced.is_empty()}
        on.click={await @order.hand_in()}
      >
        "Hand in my ballot"
      </button>
      if list.ballot is some(saved) and saved != @order.shown {
        <button class="ghost" on.click={@order.rearrange(saved)}>"Undo my changes"</button>
      }
    </div>
    <Standing left={@unplaced.size} has_voted={list.ballot is not none} is_in={@order.is_in}/>
  </div>
}

view Unplaced(draw_id: Str, samples: [Sample], on.place: Int) {
  <ul class="unplaced" aria-label="Pots to taste">
    for sample in samples {
      <li>
        <SampleCard draw_id={draw_id} sample={sample}/>
        <button
          class="small"
          aria-label="Place pot {sample.number}"
          on.click={on.place(sample.number)}
        >
          <Icon name={icons.plus}/>"Place"
        </button>
      </li>
    }
  </ul>
}

view Ranking(draw_id: Str, placed: [Sample], on.reorder: List<Int>) {
  live order = placed.map(sample => sample.number)

  fn drop(move: sortable.Move<Int>) {
    var moved = copy @order
    move.apply(edit moved, number => number)
    on.reorder(moved)
  }

  fn swap(index: Int, other: Int) {
    var swapped = copy @order
    swapped.swap(index, other)
    on.reorder(swapped)
  }

  if placed.is_empty() {
    <p class="blank">"Nothing is placed yet. You can change the order afterwards."</p>
  } else {
    <Sortable
      class="ranking"
      items={placed}
      id={sample => sample.number}
      name={sample => "Pot {sample.number}"}
      label="Your ballot"
      by_handle_only
      on.move={drop(value)}
    >
      view row(sample) {
        index = @order.find(sample.number) else return

        <div class="placed">
          <span class="rank">{places.ordinal(index + 1)}</span>
          <SampleCard draw_id={draw_id} sample={sample}/>
          <span class="nudges">
            <button
              class="ghost icon small"
              aria-label="Move pot {sample.number} up"
              disabled={index == 0}
              on.click={swap(index, index - 1)}
            >
              <Icon name={icons.chevron_up}/>
            </button>
            <button
              class="ghost icon small"
              aria-label="Move pot {sample.number} down"
              disabled={index == placed.size - 1}
              on.click={swap(index, index + 1)}
            >
              <Icon name={icons.chevron_down}/>
            </button>
          </span>
        </div>
      }
    </Sortable>
  }
}

view Standing(left: Int, has_voted: Bool, is_in: Bool) {
  <p
    role="status"
    class="alert standing"
    class.success={is_in}
    class.warning={has_voted and not is_in}
  >
    if is_in {
      "Your ballot is in. You can change it until the host closes the round."
    } else if has_voted {
      "This order won't count until you hand it in."
    } else if left > 0 {
      "{left.with_noun("pot", "pots")} left to place."
    } else {
      "Every pot is placed. Hand in your ballot to make it count."
    }
  </p>
}
