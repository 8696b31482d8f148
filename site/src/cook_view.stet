// A cookoff as one of its cooks sees it, until the results.
import router
import widgets/dialog
import ../../share/dish { Dish }
import ../../share/terms { Phase, Scratcher, min_cooks, scratch_notice }
import ../../src/cookoffs { Overview }
import ../../src/entries
import ../../src/rounds { PotLabel, Progress, Turnout }
import ../../src/tasting { Sample, Sheet }
import ./ballot_paper { BallotPaper }
import ./dish_forms { DishEditor }
import ./pot { PotPicture, Warnings }
import ./scratch_button { PutBackButton, ScratchButton }
import ./turnout { TurnoutBar }
import ./welcome { HowItWorks }

// There's no `sheet` until the pots have numbers.
pub view CookView(cookoff: Overview, sheet: Sheet?, progress: Progress) {
  dish = cookoff.dish else return

  <div class="with-side">
    if sheet is some(current) {
      <Judging cookoff={cookoff} sheet={current}/>
    } else {
      <Waiting cookoff={cookoff}/>
    }
    <aside class="stack">
      if not progress.groups.is_empty() {
        <div class="card stack">
          <p class="eyebrow">"Handed in so far"</p>
          for turnout in progress.groups { <OpenGroup turnout={turnout}/> }
        </div>
      }
      <OwnDish cookoff={cookoff} dish={dish}/>
      if sheet?.own_pot.number is some(number) and open_pot(progress, number) is some(pot) {
        <ScratchCard id={cookoff.id} round={progress.phase} pot={pot}/>
      }
    </aside>
  </div>
}

// This is none unless the pot's group is being ranked.
fn open_pot(progress: Progress, number: Int) -> PotLabel? {
  progress.groups.flat_map(turnout => turnout.pots).first_where(pot => pot.number == number)
}

view ScratchCard(id: Str, round: Phase, pot: PotLabel) {
  if not pot.is_scratched {
    <div class="card stack">
      <hgroup>
        <h3>"Spilled, or run dry?"</h3>
        <p>"Scratch your pot, and the tasting goes on without it."</p>
      </hgroup>
      <div><ScratchButton id={id} round={round} number={pot.number}/></div>
    </div>
  } else if pot.is_your_scratch {
    <div class="card stack">
      <hgroup>
        <h3>"Scratched too soon?"</h3>
        <p>"You can put your pot back, unless a judge has handed in a ballot without it."</p>
      </hgroup>
      <div><PutBackButton id={id} round={round} number={pot.number}/></div>
    </div>
  }
}

view OpenGroup(turnout: Turnout) {
  scratched = turnout.pots.filter(pot => pot.is_scratched).map(pot => pot.number)

  <div>
    <TurnoutBar turnout={turnout}/>
    if not scratched.is_empty() { <p class="muted scratches">{scratch_notice(scratched)}</p> }
  </div>
}

view Judging(cookoff: Overview, sheet: Sheet) {
  pot = sheet.own_pot

  if sheet.list is some(list) {
    <div class="stack">
      <div class="card own-pot">
        <PotPicture
          number={pot.number}
          table={pot.table}
          is_scratched={sheet.scratched_by is not none}
        />
        <hgroup>
          if sheet.scratched_by is some(by) {
            <h2>{who_scratched(pot, by)}</h2>
            if list.group == :final {
              <p>"You're out, so you pick the winner."</p>
            } else {
              <p>"You still rank {list.group.label}, and then the final."</p>
            }
          } else if list.group == :final {
            <h2>"Your pot is out, so you pick the winner"</h2>
            <p>
              "Pot {pot.number} didn't make the final. You'll see where it came in the results."
            </p>
          } else {
            <h2>"Yours is pot {pot.number}, at {pot.table.label}"</h2>
            <p>"Label it with that number, and don't tell anyone that it's yours."</p>
          }
        </hgroup>
      </div>
      <BallotPaper key={(list.draw, list.group)} id={cookoff.id} list={list}/>
    </div>
  } else if sheet.scratched_by is some(by) {
    <div class="card cloth finalist">
      <PotPicture number={pot.number} table={pot.table} is_scratched/>
      <h2>{who_scratched(pot, by)}</h2>
      <p>"It's out of the final, but keeps its place at {pot.table.label}."</p>
      <p class="muted">"Your dish was in the final, so you don't rank it."</p>
    </div>
  } else {
    <div class="card cloth finalist">
      <PotPicture number={pot.number} table={pot.table}/>
      <h2>"You're in the final!"</h2>
      <p>"Pot {pot.number} is one of the best two at {pot.table.label}."</p>
      <p class="muted">
        "The cooks who were knocked out are judging now, so keep a straight face."
      </p>
    </div>
  }
}

fn who_scratched(pot: Sample, by: Scratcher) -> Text {
  match by {
    :cook => "You scratched your pot, number {pot.number}"
    :host => "The host scratched your pot, number {pot.number}"
  }
}

view Waiting(cookoff: Overview) {
  <div class="card stack">
    <hgroup>
      <h2>"You're in. Get simmering!"</h2>
      <p>
        "Your pot's number and your tasting list will appear here when {cookoff.host} starts the tasting."
      </p>
    </hgroup>
    <div class="field">
      for place in 0..max(cookoff.cook_count, min_cooks) key place {
        <span class.vacant={place >= cookoff.cook_count}><PotPicture/></span>
      }
    </div>
    <p role="status">
      <strong>"{cookoff.cook_count.with_noun("cook has", "cooks have")} entered."</strong>
      if cookoff.cook_count < min_cooks { " It takes {min_cooks} to start." }
    </p>
    <HowItWorks/>
  </div>
}

view OwnDish(cookoff: Overview, dish: Dish) {
  var is_editing = false

  fn withdraw() {
    if await dialog.confirm("Withdraw {dish.name}?", accept: "Withdraw it", is_destructive: true) {
      await Server.entries.withdraw(cookoff.id)
      if not cookoff.part.is_host { router.replace("/") }
    }
  }

  <div class="card stack own-dish">
    <p class="eyebrow">"Your dish"</p>
    if @is_editing {
      <DishEditor id={cookoff.id} dish={dish} on.close={@is_editing = false}/>
    } else {
      <div>
        <h3>{dish.name}</h3>
        <Warnings heat={dish.heat} allergens={dish.allergens}/>
      </div>
      <div class="row">
        <button class="small" on.click={@is_editing = true}>"Edit dish"</button>
        if cookoff.stage == :entries {
          <button class="small ghost" on.click={await withdraw()}>"Withdraw"</button>
        }
      </div>
    }
  </div>
}
