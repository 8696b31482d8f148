// Where the host's link leads. A visitor signs in first, at the same address.
import router
import ../../src/entries
import ./dish_forms { EntryForm }
import ./facts { Facts }
import ./layout { FormShell }

view InvitationScreen(code: Text) at "/join/{code}" in FormShell {
  live invitation = await Server.entries.invitation(code)

  <title>{@invitation.details.title}</title>
  <div class="heading">
    <p class="eyebrow">"You're invited to cook"</p>
    <h1>{@invitation.details.title}</h1>
    <Facts details={@invitation.details} host={@invitation.host}/>
  </div>
  if @invitation.has_entered {
    <p class="alert success">"Your dish is entered."</p>
    <a class="button primary" href="/cookoffs/{@invitation.id}">"Go to the cookoff"</a>
  } else if @invitation.refusal is some(reason) {
    <p class="alert warning">{reason}</p>
  } else {
    <div class="card"><EntryForm code={code} on.enter={router.replace("/cookoffs/{value}")}/></div>
  }
}
