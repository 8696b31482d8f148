// The forms that enter a dish and change it.
import editing { Draft }
import ../../share/dish { Dish, Heat }
import ../../src/entries

// `on.enter` is given the cookoff's id.
pub view EntryForm(code: Str, on.enter: Text) {
  var draft = Draft<Dish>.blank()

  <form
    edits={edit @draft}
    key={code}
    on.submit={
      id = await Server.entries.enter(code, form)
      await on.enter(id)
    }
  >
    <DishFields dish={edit @draft}/>
    <footer><button class="primary">"Enter my dish"</button></footer>
  </form>
}

pub view DishEditor(id: Str, dish: Dish, on.close) {
  var draft = Draft.of(dish)

  <form
    edits={edit @draft}
    key={id}
    on.submit={
      await Server.entries.change_dish(id, form)
      on.close()
    }
  >
    <DishFields dish={edit @draft}/>
    <footer>
      <button type="button" on.click={on.close()}>"Cancel"</button>
      <button class="primary">"Save"</button>
    </footer>
  </form>
}

view DishFields(edit dish: Draft<Dish>) {
  <div>
    <label>
      "Dish name"
      <input aria-label="Dish name" value={edit @dish.name} required/>
      <small>"This stays secret until the results."</small>
    </label>
  </div>
  <label>
    "Heat"
    <select value={edit @dish.heat}>
      for heat in Heat.all { <option value={heat.name}>{heat.label}</option> }
    </select>
  </label>
  <div>
    <label>
      "Allergens, if any"
      <input
        aria-label="Allergens, if any"
        value={edit @dish.allergens}
        placeholder="peanuts, dairy"
      />
      <small>"Tasters see these and the heat, so don't give yourself away."</small>
    </label>
  </div>
}
