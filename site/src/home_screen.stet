// The first screen lists the cookoffs that someone hosts or cooks in.
import calls
import icons { Icon }
import router
import ../../src/cookoffs { Overview }
import ./facts { Facts }
import ./layout { Shell }

view HomeScreen() at "/" in Shell {
  live mine = await Server.cookoffs.mine()

  <title>"Your cookoffs"</title>
  <main class="flow">
    <header>
      <h1>"Your cookoffs"</h1>
      <a class="button primary" href="/new"><Icon name={icons.plus}/>"Host a cookoff"</a>
    </header>
    if @mine.is_empty() {
      <div class="empty">
        <Icon name={icons.cooking_pot}/>
        <h2>"Nothing on the stove yet"</h2>
        <p>"Host a cookoff of your own, or enter one with the code from its host."</p>
      </div>
    } else {
      <div class="cookoffs">
        for cookoff in @mine { <CookoffCard cookoff={cookoff}/> }
      </div>
    }
    <CodeForm/>
  </main>
}

view CookoffCard(cookoff: Overview) {
  <div class="card stack">
    <h2><a href="/cookoffs/{cookoff.id}">{cookoff.details.title}</a></h2>
    <Facts details={cookoff.details} host={cookoff.host}/>
    <p class="row standing">
      <span class="badge" class.primary={cookoff.stage != :results}>{cookoff.stage.label}</span>
      <span>{cookoff.part.label}</span>
      <span class="muted end">{cookoff.cook_count.with_noun("cook", "cooks")}</span>
    </p>
  </div>
}

view CodeForm() {
  var code = ""

  fn find() {
    typed = @code.trim()

    // No code has any other characters, and an address can't hold all of them.
    if not typed.bytes.all(c => c is 'a'..='z' | 'A'..='Z' | '0'..='9' | '-' | ' ') {
      fail calls.invalid("That isn't a code. Check it with your host.")
    }

    router.push("/join/{typed}")
  }

  <form class="code-form" on.submit={find()}>
    <label>
      "Have a code from a host?"
      <input
        value={edit @code}
        placeholder="ABCD-2345"
        autocapitalize="characters"
        autocomplete="off"
      />
    </label>
    <button disabled={@code.is_blank()}>"Find it"</button>
  </form>
}
