// Where a host says what, when and where a cookoff is.
import editing { Draft }
import router
import ../../share/details { Details }
import ../../src/cookoffs
import ./layout { Field, FormShell }

view NewCookoffScreen() at "/new" in FormShell {
  var draft = Draft<Details>.blank()

  <title>"Host a cookoff"</title>
  <hgroup>
    <h1>"Host a cookoff"</h1>
    <p>"You'll get a link to send to the cooks. You can enter a dish yourself, too."</p>
  </hgroup>
  <form
    class="card"
    edits={edit @draft}
    key={1}
    on.submit={
      id = await Server.cookoffs.create(form)
      router.replace("/cookoffs/{id}")
    }
  >
    <DetailsFields details={edit @draft}/>
    <footer><button class="primary">"Create the cookoff"</button></footer>
  </form>
}

view EditCookoffScreen(id: Text) at "/cookoffs/{id}/edit" in FormShell {
  live saved = await Server.cookoffs.details_to_edit(id)
  var draft = Draft.of(@saved)

  <title>"Edit the details"</title>
  <h1>"Edit the details"</h1>
  <form
    class="card"
    edits={edit @draft}
    key={id}
    on.submit={
      await Server.cookoffs.change_details(id, form)
      router.return_to("/cookoffs/{id}")
    }
  >
    <DetailsFields details={edit @draft}/>
    <footer>
      <button type="button" on.click={router.return_to("/cookoffs/{id}")}>"Cancel"</button>
      <button class="primary">"Save"</button>
    </footer>
  </form>
}

view DetailsFields(edit details: Draft<Details>) {
  <Field label="Name of the cookoff" value={edit @details.title} required/>
  <Field label="Date" type="date" value={edit @details.date}/>
  <Field label="Place and time" value={edit @details.place}/>
}
