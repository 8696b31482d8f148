// A cook's notes and unfinished order stay on their phone until they sign out or another signs in.
import test_tabs { BrowserTab }
import server/scenarios { becomes_true, checkpoint, wait }
import ./account { code_sent_to, sign_in_by_form }
import ./fair { Fair, started }
import ./main { play }
import ./tasting { ballot_on, expect_no_draft, is_stored_on, phone_with_draft }

with scenarios, test_tabs

// A new password, set on another device, ends Ann's session under her phone's open screen.
fn end_session(phone: BrowserTab) {
  account.signed_in("Ann").send(Server.account.change_password("a-password", "a-forgotten-one"))
  expect becomes_true(2m, () => phone.is_visible("Your session has ended."))
}

// This ends at the form for signing in.
fn reset_password(phone: BrowserTab, name: Str) {
  since = checkpoint()
  phone.visit("/forgot-password")
  phone.type("Email", "{name}@example.com")
  phone.click("Send a link")
  phone.visit("/reset#{code_sent_to(name, since)}")
  phone.type("Password", "another-password")
  phone.click("Set password")
  wait(5s)
  phone.click("Sign in with it")
}

fn expect_draft(phone: BrowserTab, pot: Int) {
  expect ballot_on(phone) == [pot] and phone.value("Your notes on pot {pot}") == "Smoky"
}

test "a cook who resets their password still has their notes and their unfinished ballot" {
  is_signed_in = each(false, true)
  play(() => {
    event = started(6)
    (phone, di) = (phone_with_draft(event), event.pots("Di")[0])
    if not is_signed_in { end_session(phone) }
    reset_password(phone, "Ann")
    sign_in_by_form(phone, "Ann", "another-password")
    phone.click("County Fair")
    expect_draft(phone, di)
  })
}
