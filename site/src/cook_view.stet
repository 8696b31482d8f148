// A cookoff as one of its cooks sees it, until the results.
import router
import widgets/dialog
import ../../share/dish { Dish }
import ../../share/terms { min_cooks }
import ../../src/cookoffs { Overview }
import ../../src/entries
import ./dish_forms { DishEditor }
import ./pot { PotPicture, Warnings }
import ./welcome { HowItWorks }

pub view CookView(cookoff: Overview) {
  dish = cookoff.dish else return

  <div class="with-side">
    <Waiting cookoff={cookoff}/>
    <aside class="stack"><OwnDish cookoff={cookoff} dish={dish}/></aside>
  </div>
}

view Waiting(cookoff: Overview) {
  <div class="card stack">
    <hgroup>
      <h2>"You're in. Get simmering!"</h2>
      <p>
        "Your pot's number and your tasting list will appear here when {cookoff.host} starts the tasting."
      </p>
    </hgroup>
    <div class="field">
      for place in 0..max(cookoff.cook_count, min_cooks) key place {
        <span class.vacant={place >= cookoff.cook_count}><PotPicture/></span>
      }
    </div>
    <p role="status">
      <strong>"{cookoff.cook_count.with_noun("cook has", "cooks have")} entered."</strong>
      if cookoff.cook_count < min_cooks { " It takes {min_cooks} to start." }
    </p>
    <HowItWorks/>
  </div>
}

view OwnDish(cookoff: Overview, dish: Dish) {
  var is_editing = false

  fn withdraw() {
    if await dialog.confirm("Withdraw {dish.name}?", accept: "Withdraw it", is_destructive: true) {
      await Server.entries.withdraw(cookoff.id)
      if not cookoff.part.is_host { router.replace("/") }
    }
  }

  <div class="card stack own-dish">
    <p class="eyebrow">"Your dish"</p>
    if @is_editing {
      <DishEditor id={cookoff.id} dish={dish} on.close={@is_editing = false}/>
    } else {
      <div>
        <h3>{dish.name}</h3>
        <Warnings heat={dish.heat} allergens={dish.allergens}/>
      </div>
      <div class="row">
        <button class="small" on.click={@is_editing = true}>"Edit dish"</button>
        if cookoff.stage == :entries {
          <button class="small ghost" on.click={await withdraw()}>"Withdraw"</button>
        }
      </div>
    }
  </div>
}
