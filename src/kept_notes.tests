// A cook's notes and unfinished order stay on their phone until they sign out or another signs in.
import calls
import test_tabs { BrowserTab, css }
import server/scenarios { becomes_true, checkpoint, wait }
import ./account { mailed_code, sign_in_by_form }
import ./ballot_paper { ballot_on, is_in, wont_count }
import ./fair { Fair, started }
import ./main { play }
import ./cookoffs

with scenarios, test_tabs

// Ann leaves a note on Di's pot, and places it first, but hands nothing in.
fn phone_with_draft(event: fair.Fair) -> BrowserTab {
  (phone, di) = (event.open_as(event.cook("Ann")), event.pot("Di"))
  phone.click("Place pot {di}")
  phone.type("Your notes on pot {di}", "Smoky")
  expect is_stored_on(phone, "Smoky") and is_stored_on(phone, "\"order\":[{di}]")
  phone
}

// Looks in all the storage that the page can reach, whether or not a screen shows it.
fn is_stored_on(phone: BrowserTab, text: Str) -> Bool {
  test_tabs.TabStorageArea.all.any(area => {
    phone.stored_keys(area).any(key => phone.stored(area, key)?.contains(text) == true)
  })
}

fn expect_draft(phone: BrowserTab, pot: Int) {
  expect ballot_on(phone) == [pot] and phone.value("Your notes on pot {pot}") == "Smoky"
}

fn expect_no_draft(phone: BrowserTab, pot: Int) {
  expect phone.is_visible("3 pots left to place.") and ballot_on(phone).is_empty()
  expect phone.value("Your notes on pot {pot}") == "" and not phone.screen().contains("Smoky")
  expect not is_stored_on(phone, "Smoky") and not is_stored_on(phone, "\"order\"")
}

// A new password, set on another device, ends Ann's session under her phone's open screen.
fn end_session(phone: BrowserTab) {
  account.signed_in("Ann").send(Server.account.change_password("a-password", "a-forgotten-one"))
  expect becomes_true(2m, () => phone.is_visible("Your session has ended."))
}

// ## Reloads, rounds and other devices

test "an unfinished ballot and its notes outlast a reload" {
  play(() => {
    event = started(6)
    (tab, di) = (event.open_as(event.cook("Ann")), event.pot("Di"))
    tab.type("Your notes on pot {di}", "Smoky")
    tab.click("Place pot {di}")
    tab.reload()
    expect ballot_on(tab) == [di] and tab.value("Your notes on pot {di}") == "Smoky"
    expect event.sheet_of("Ann").list?.ballot is none
  })
}

test "an order and a note that an earlier release left on a phone still open" {
  play(() => {
    event = started(6)
    (phone, di) = (event.open_as(event.cook("Ann")), event.pot("Di"))
    phone.store(:local, "draft/{event.id}/1/table_b", "\{\"order\":[{di}]\}")
    phone.store(:local, "note/{event.id}/1/{di}", "\"Smoky\"")
    phone.reload()
    expect_draft(phone, di)
  })
}

test "the final starts with a blank ballot, and the notes from the first round" {
  play(() => {
    event = started(6)
    event.all_vote()
    (tab, di) = (event.open_as(event.cook("Ed")), event.pot("Di"))
    tab.type("Your notes on pot {di}", "Smoky")
    tab.click("Move pot {di} up")
    event.close(:first_round)
    wait(2s)
    expect tab.is_visible("4 pots left to place.")
      and tab.value("Your notes on pot {di}") == "Smoky"
  })
}

test "an order that wasn't handed in outlasts a ballot from another device, until it's undone" {
  play(() => {
    event = started(6)
    event.vote("Ann", "Bo Di Flo")
    phone = event.open_as(event.cook("Ann"))
    phone.click("Move pot {event.pot("Di")} up")
    event.vote("Ann", "Flo Di Bo")
    wait(2s)
    expect ballot_on(phone) == event.pots("Di Bo Flo") and phone.is_visible(wont_count)
    phone.reload()
    expect ballot_on(phone) == event.pots("Di Bo Flo") and phone.is_visible(wont_count)
    phone.click("Undo my changes")
    expect ballot_on(phone) == event.pots("Flo Di Bo") and phone.is_visible(is_in)
  })
}

test "a note comes back exactly as it was typed, and one that was deleted stays blank" {
  play(() => {
    event = started(6)
    phone = event.open_as(event.cook("Ann"))
    [bo, di] = event.pots("Bo Di") else never
    note = `"Mom's" 50\50 🌶`
    phone.type("Your notes on pot {di}", note)
    for text in ["Thin", ""] { phone.type("Your notes on pot {bo}", text) }
    phone.click("Place pot {di}")
    phone.reload()
    expect phone.value("Your notes on pot {di}") == note
    expect phone.value("Your notes on pot {bo}") == ""
  })
}

test "a note can be corrected in its middle, and shows in another tab" {
  play(() => {
    event = started(6)
    (one, other) = (event.open_as(event.cook("Ann")), event.open_as(event.cook("Ann")))
    field = "Your notes on pot {event.pot("Di")}"
    one.type(field, "Sky")
    for key in ["left", "left", "m", "o"] { one.press(key) }
    wait(1s)
    expect one.value(field) == "Smoky" and other.value(field) == "Smoky"
  })
}

// ## Signing in and out

test "signing out takes an unfinished ballot and its notes off the phone" {
  next_cook = each("Cy", "Ann")  // Cy has the same tasting list as Ann.
  play(() => {
    event = started(6)
    (phone, di) = (phone_with_draft(event), event.pot("Di"))
    phone.click("Sign out")
    sign_in_by_form(phone, next_cook, "a-password")
    phone.click("County Fair")
    expect_no_draft(phone, di)
  })
}

test "if a cook never signed out, the next on that phone doesn't get their draft" {
  play(() => {
    event = started(6)
    (phone, di) = (phone_with_draft(event), event.pot("Di"))
    end_session(phone)
    sign_in_by_form(phone, "Cy", "a-password")
    expect_no_draft(phone, di)
  })
}

test "another cook's wrong password leaves the first signed in, with their notes and their order" {
  play(() => {
    event = started(6)
    (phone, di) = (phone_with_draft(event), event.pot("Di"))
    phone.visit("/sign-in")
    sign_in_by_form(phone, "Cy", "a-wrong-one")
    expect phone.is_visible("Those details don't match an account.")
    phone.visit("/cookoffs/{event.id}")
    expect phone.texts(css(".own-dish h3")) == ["Ann's Red"]
    expect_draft(phone, di)
  })
}

// This ends at the form for signing in.
fn reset_password(phone: BrowserTab, name: Str) {
  since = checkpoint()
  if phone.is_visible("Forgot your password?") {
    phone.click("Forgot your password?")
  } else {
    phone.visit("/forgot-password")
  }

  phone.type("Email", "{name}@example.com")
  phone.click("Send a link")
  phone.visit("/reset#{mailed_code(name, since)}")
  phone.type("Password", "another-password")
  phone.click("Set password")
  wait(5s)
  phone.click("Sign in with it")
}

test "a cook who resets their password still has their notes and their unfinished ballot" {
  is_signed_in = each(false, true)
  play(() => {
    event = started(6)
    (phone, di) = (phone_with_draft(event), event.pot("Di"))
    if not is_signed_in { end_session(phone) }
    reset_password(phone, "Ann")
    sign_in_by_form(phone, "Ann", "another-password")
    phone.click("County Fair")
    expect_draft(phone, di)
  })
}

test "if another cook signs in after the reset, nothing of the first is shown or left" {
  is_signed_in = each(false, true)
  play(() => {
    event = started(6)
    (phone, di) = (phone_with_draft(event), event.pot("Di"))
    if not is_signed_in { end_session(phone) }
    reset_password(phone, "Ann")
    sign_in_by_form(phone, "Cy", "a-password")  // Cy has the same tasting list as Ann.
    phone.click("County Fair")
    expect_no_draft(phone, di)
  })
}

test "a reset on another cook's phone takes their notes off it only with the sign-in" {
  signs_in = each(false, true)
  play(() => {
    event = started(6)
    (phone, di) = (phone_with_draft(event), event.pot("Di"))
    reset_password(phone, "Cy")
    if signs_in { sign_in_by_form(phone, "Cy", "another-password") } else { phone.visit("/") }
    phone.click("County Fair")
    expect phone.texts(css(".own-dish h3")) == [if signs_in { "Cy's Red" } else { "Ann's Red" }]
    if signs_in { expect_no_draft(phone, di) } else { expect_draft(phone, di) }
  })
}

test "a link that opens beside the tasting list keeps the draft for its cook, and for no other" {
  (next_cook, password) = each(("Ann", "another-password"), ("Cy", "a-password"))
  play(() => {
    event = started(6)
    (list, di) = (phone_with_draft(event), event.pot("Di"))
    link = event.open_as(event.cook("Ann"))
    reset_password(link, "Ann")
    expect becomes_true(2m, () => list.is_visible("Your session has ended."))
    sign_in_by_form(link, next_cook, password)
    link.click("County Fair")
    wait(5s)
    for tab in [link, list] {
      if next_cook == "Ann" { expect_draft(tab, di) } else { expect_no_draft(tab, di) }
    }
  })
}

// ## The warning about unsaved text

fn has_alarm(tab: BrowserTab) -> Bool {
  wait(2s)
  tab.screen().contains("may not have been saved") or tab.screen().contains("You had typed")
}

test "a judge isn't told that their notes may be lost, when a pot is scratched or a round closes" {
  play(() => {
    event = started(6)
    event.all_vote()
    tab = event.open_as(event.cook("Ed"))
    [bo, flo] = event.pots("Bo Flo") else never
    tab.type("Your notes on pot {bo}", "Smoky")
    tab.type("Your notes on pot {flo}", "Thin")
    event.scratch("Flo")
    expect not has_alarm(tab)
    event.put_back("Flo")
    expect not has_alarm(tab) and tab.value("Your notes on pot {flo}") == "Thin"
    event.close(:first_round)
    expect not has_alarm(tab) and tab.value("Your notes on pot {bo}") == "Smoky"
    event.all_vote()
    event.close(:final)
    expect not has_alarm(tab) and tab.texts(css("[aria-current=step]")) == ["Results"]
  })
}

type Change = scratch | close | reopen | cancel | vote_elsewhere | end_session | reload

test "whatever takes a saved note off the screen, it's still on the phone, and there's no alarm" {
  set_time_limit(2m)
  (change, is_placed) = (each(Change.all), each(false, true))
  play(() => {
    event = started(6)
    for judge in ["Bo", "Di"] { event.vote(judge, "Cy Ed Ann") }
    for judge in ["Cy", "Ed"] { event.vote(judge, "Bo Flo Di") }
    (phone, di) = (event.open_as(event.cook("Ann")), event.pot("Di"))
    if is_placed { phone.click("Place pot {di}") }
    phone.type("Your notes on pot {di}", "Smoky")
    match change {
      :scratch => event.scratch("Di")
      :close => event.close(:first_round)
      :reopen => event.reopen()
      :cancel => event.host.send(Server.cookoffs.cancel(event.id, calls.Seen.of(event.phase())))
      :vote_elsewhere => event.vote("Ann", "Bo Di Flo")
      :end_session => end_session(phone)
      :reload => phone.reload()
    }

    expect not has_alarm(phone) and is_stored_on(phone, "Smoky")
  })
}

test "a judge with notes on thirty pots has no alarm, up to the results" {
  set_time_limit(2m)
  play(() => {
    event = started(60)
    event.all_vote()
    tab = event.open_as(event.cook("Ed"))
    list = event.sheet_of("Ed").list else never
    for pot in list.samples {
      tab.type("Your notes on pot {pot.number}", "No. {pot.number}")
    }

    event.scratch("Ida")
    expect not has_alarm(tab) and list.samples.size == 30
    event.put_back("Ida")
    expect not has_alarm(tab)
    expect list.samples.all(it => tab.value("Your notes on pot {it.number}") == "No. {it.number}")
    event.close(:first_round)
    expect not has_alarm(tab)
    expect event.pots("Bo Di").all(it => tab.value("Your notes on pot {it}") == "No. {it}")
    event.all_vote()
    event.close(:final)
    expect not has_alarm(tab) and tab.texts(css("[aria-current=step]")) == ["Results"]
  })
}

test "a note that a full phone can't store raises the alarm, and is stored once there's room" {
  has_room_later = each(false, true)
  play(() => {
    event = started(6)
    (phone, field) = (event.open_as(event.cook("Ann")), "Your notes on pot {event.pot("Di")}")
    phone.set_storage_full(true)
    phone.type(field, "Smoky")
    expect phone.value(field) == "Smoky"
    expect phone.screen().contains("Your changes couldn't be saved on this device.")
    if has_room_later {
      phone.set_storage_full(false)
      for _ in 0..2 { phone.press("!") }
      expect phone.value(field) == "Smoky!!" and is_stored_on(phone, "Smoky!!")
      expect not phone.screen().contains("couldn't be saved")
    } else {
      event.scratch("Di")
      expect has_alarm(phone)
    }
  })
}
