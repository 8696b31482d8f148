import tasks
import test_tabs { BrowserTab, css }
import server/scenarios { anonymous, becomes_true, wait }
import ../share/dish { Dish }
import ./entries
import ./account { joined, sign_in_by_form }
import ./fair { started }
import ./main { play }

with scenarios

test "each cook's tasting list is the other table, in the order of its numbers" {
  play(() => {
    event = started(7)
    for (name, others) in [("Ann", "Bo Di Flo"), ("Bo", "Ann Cy Ed Gus")] {
      list = event.sheet_of(name).list else never
      expect list.samples.map(sample => sample.number) == event.pots(others).sorted()
    }
  })
}

// The cooks whose tasting lists have the warning, in place of the promise of secrecy.
fn warned(event: fair.Fair) -> Text {
  var found = List<Text>()
  for name in event.cooks.keys() {
    if event.sheet_of(name).list is none { continue }
    tab = event.open_as(event.cook(name))
    is_warned = tab.is_visible("With so few judges, the results may reveal how you voted.")
    expect tab.screen().contains("Nobody else will see how you ranked them.") != is_warned
    if is_warned { found.push(name) }
    tab.close()
  }

  found.join(" ")
}

test "a group's judges are warned before they vote, if there are fewer than four" with test_tabs {
  set_time_limit(2m)
  (cook_count, at_the_tables, in_the_final) =
    each((6, "Ann Bo Cy Di Ed Flo", "Ed Flo"), (7, "Bo Di Flo", "Ed Flo Gus"), (8, "", ""))

  play(() => {
    event = started(cook_count)
    expect warned(event) == at_the_tables
    event.all_vote()
    event.close(:first_round)
    expect warned(event) == in_the_final
  })
}

pub fn ballot_on(tab: BrowserTab) -> List<Int> {
  tab.texts(css(".placed strong")).filter_map(label => label.strip_prefix("Pot ")?.to_int())
}

test "a cook places every pot, hands the ballot in, and changes their mind" with test_tabs {
  play(() => {
    event = started(6)
    tab = event.open_as(event.cook("Ann"))
    [ann, bo, di, flo] = event.pots("Ann Bo Di Flo") else never
    expect tab.texts(css("h2")) == ["Yours is pot {ann}, at Table A", "Your tasting list: Table B"]
    expect tab.texts(css(".unplaced strong")) == [bo, di, flo].sorted().map(n => Text("Pot {n}"))

    for number in [di, flo] { tab.click("Place pot {number}") }
    expect tab.is_visible("1 pot left to place.") and tab.is_disabled("Hand in my ballot")
    tab.click("Place pot {bo}")
    tab.click("Move pot {bo} up")
    expect ballot_on(tab) == [di, bo, flo] and tab.texts(css(".rank")) == ["1st", "2nd", "3rd"]
    tab.click("Hand in my ballot")
    expect tab.is_visible("Your ballot is in. You can change it until the host closes the round.")

    tab.click("Move pot {di} down")
    expect tab.is_visible("This order won't count until you hand it in.")
    expect event.sheet_of("Ann").list?.ballot == event.pots("Di Bo Flo")
    tab.click("Undo my changes")
    tab.click("Move pot {flo} up")
    tab.click("Hand in my ballot")
    expect event.sheet_of("Ann").list?.ballot == event.pots("Di Flo Bo")
  })
}

test "a cook drags a pot up their ballot" with test_tabs {
  play(() => {
    event = started(6)
    event.vote("Ann", "Bo Di Flo")
    tab = event.open_as(event.cook("Ann"))
    [bo, di, flo] = event.pots("Bo Di Flo") else never
    tab.drag("Move Pot {flo}", "Move Pot {bo}")
    expect ballot_on(tab) == [flo, bo, di]
  })
}

test "an unfinished ballot and its notes outlast a reload" with test_tabs {
  play(() => {
    event = started(6)
    (tab, di) = (event.open_as(event.cook("Ann")), event.pot("Di"))
    tab.type("Your notes on pot {di}", "Smoky")
    tab.click("Place pot {di}")
    tab.reload()
    expect ballot_on(tab) == [di] and tab.value("Your notes on pot {di}") == "Smoky"
    expect event.sheet_of("Ann").list?.ballot is none
  })
}

// Ann leaves a note on Di's pot, and places it first, but hands nothing in.
pub fn phone_with_draft(event: fair.Fair) -> BrowserTab {
  (phone, di) = (event.open_as(event.cook("Ann")), event.pot("Di"))
  phone.click("Place pot {di}")
  phone.type("Your notes on pot {di}", "Smoky")
  expect is_stored_on(phone, "Smoky") and is_stored_on(phone, "\"order\":[{di}]")
  phone
}

// Looks in all the storage that the page can reach, whether or not a screen shows it.
pub fn is_stored_on(phone: BrowserTab, text: Str) -> Bool {
  test_tabs.TabStorageArea.all.any(area => {
    phone.stored_keys(area).any(key => phone.stored(area, key)?.contains(text) == true)
  })
}

pub fn expect_no_draft(phone: BrowserTab, pot: Int) {
  expect phone.is_visible("3 pots left to place.") and ballot_on(phone).is_empty()
  expect phone.value("Your notes on pot {pot}") == "" and not phone.screen().contains("Smoky")
  expect not is_stored_on(phone, "Smoky") and not is_stored_on(phone, "\"order\"")
}

test "signing out takes an unfinished ballot and its notes off the phone" with test_tabs {
  next_cook = each("Cy", "Ann")  // Cy has the same tasting list as Ann.
  play(() => {
    event = started(6)
    (phone, di) = (phone_with_draft(event), event.pot("Di"))
    phone.click("Sign out")
    sign_in_by_form(phone, next_cook, "a-password")
    phone.click("County Fair")
    expect_no_draft(phone, di)
  })
}

test "if a cook never signed out, the next on that phone doesn't get their draft" with test_tabs {
  play(() => {
    event = started(6)
    (phone, di) = (phone_with_draft(event), event.pot("Di"))

    // A new password, set on another device, ends the phone's session under its open screen.
    account.signed_in("Ann").send(Server.account.change_password("a-password", "another-password"))
    expect becomes_true(2m, () => phone.is_visible("Your session has ended."))
    sign_in_by_form(phone, "Cy", "a-password")
    expect_no_draft(phone, di)
  })
}

test "a ballot whose reply is lost still counts, until another device replaces it" with test_tabs {
  play(() => {
    event = started(6)
    tab = event.open_as(event.cook("Ann"))
    for number in event.pots("Flo Bo Di") { tab.click("Place pot {number}") }
    tab.set_network(:lost_reply(1))
    tab.click("Hand in my ballot")
    wait(20s)
    expect event.sheet_of("Ann").list?.ballot == event.pots("Flo Bo Di")

    event.vote("Ann", "Di Flo Bo")
    wait(2s)
    expect ballot_on(tab) == event.pots("Di Flo Bo") and tab.count(css(".standing.success")) == 1
  })
}

test "the final starts with a blank ballot, and the notes from the first round" with test_tabs {
  play(() => {
    event = started(6)
    event.all_vote()
    (tab, di) = (event.open_as(event.cook("Ed")), event.pot("Di"))
    tab.type("Your notes on pot {di}", "Smoky")
    tab.click("Move pot {di} up")
    event.close(:first_round)
    wait(2s)
    expect tab.is_visible("4 pots left to place.")
      and tab.value("Your notes on pot {di}") == "Smoky"
  })
}

test "a warning that's added during the tasting reaches the tasters" with test_tabs {
  play(() => {
    event = started(6)
    tab = event.open_as(event.cook("Ann"))
    tab.click("Place pot {event.pot("Bo")}")
    plain = Dish { name: "Bo's Red" }
    change = calls.Edit.of(plain, Dish { ..plain, heat: :fiery, allergens: "peanuts" })
    _ = event.cook("Bo").send(Server.entries.change_dish(event.id, change))
    wait(2s)
    expect tab.texts(css(".placed .allergens")) == ["Contains peanuts"]
    expect tab.texts(css(".placed .heat")) == ["Fiery"]
    expect tab.count(css(".allergens")) == 1
  })
}

test "the server refuses the ballots that the page doesn't offer" {
  play(() => {
    event = started(6)
    (ann, valid) = (event.cook("Ann"), event.ballot(:table_b, "Bo Di Flo"))
    expect ann.send(event.ballot(:table_a, "Ann Cy Ed")) fails e
      and e.message == "You can't rank a group that has your own dish in it."
    for cooks in ["Bo Di", "Bo Di Di", "Bo Di Flo Bo", "Ann Bo Di", "Ann Bo Di Flo"] {
      expect ann.send(event.ballot(:table_b, cooks)) fails e
        and e.message == "Place every pot on your tasting list exactly once."
    }

    expect event.host.send(valid) fails e and e.message == "Only the cooks get a ballot."
    expect joined("Mal").send(valid) fails e and e.kind is :not_found
    expect anonymous().send(valid) fails e and e.kind is :signed_out
    expect event.sheet_of("Ann").list?.ballot is none
  })
}

test "cooks who vote at the same moment each get their own ballot back" {
  play(() => {
    event = started(6)
    votes = [("Ann", "Bo Di Flo"), ("Cy", "Di Flo Bo"), ("Ed", "Flo Bo Di")]
    ballots = votes.map(vote => event.ballot(:table_b, vote.1))
    _ = simulate(
      only: [],
      () => tasks.map_index(3, i => event.cook(votes[i].0).post_call(ballots[i])),
    )
    for (judge, cooks) in votes {
      expect event.sheet_of(judge).list?.ballot == event.pots(cooks)
    }
  })
}

test "a ballot that was accepted survives a crash, and one that wasn't leaves the last intact" {
  play(() => {
    event = started(6)
    event.vote("Ann", "Bo Di Flo")
    second = event.ballot(:table_b, "Flo Di Bo")
    reply = simulate(() => event.cook("Ann").post_call(second))
    saved = event.sheet_of("Ann").list?.ballot
    expect saved == event.pots("Flo Di Bo")
      or (reply.end is not :status(200) and saved == event.pots("Bo Di Flo"))
  })
}

pub const is_in = "Your ballot is in. You can change it until the host closes the round."

fn notice_of(pot: Int) -> Text {
  "Pot {pot} was scratched. Your order for the others stays as it was."
}

test "a scratched pot drops out of a ballot that's in, which stays in" with test_tabs {
  play(() => {
    event = started(8)
    event.vote("Cy", "Ida Di Flo Bo")
    (judge, cook) = (event.open_as(event.cook("Cy")), event.open_as(event.cook("Ida")))
    ida = event.pot("Ida")
    event.host.send(event.scratching("Ida"))
    wait(2s)
    expect ballot_on(judge) == event.pots("Di Flo Bo") and judge.is_visible(notice_of(ida))
    expect judge.is_visible(is_in) and judge.is_disabled("Hand in my ballot")
    expect cook.texts(css("h2"))
      == ["The host scratched your pot, number {ida}", "Your tasting list: Table A"]
    expect not cook.is_visible(notice_of(ida))
  })
}

test "a scratched pot drops out of an unfinished ballot, and the rest and the notes stay"
    with test_tabs {
  play(() => {
    event = started(8)
    phone = event.open_as(event.cook("Bo"))
    [ann, cy, ed, gus] = event.pots("Ann Cy Ed Gus") else never
    for number in [ann, gus, cy] { phone.click("Place pot {number}") }
    phone.type("Your notes on pot {cy}", "Smoky")
    event.scratch("Gus")
    wait(2s)
    expect phone.is_visible(notice_of(gus)) and ballot_on(phone) == [ann, cy]
    expect phone.texts(css(".rank")) == ["1st", "2nd"]
    expect phone.value("Your notes on pot {cy}") == "Smoky"
    expect phone.texts(css(".unplaced strong")) == ["Pot {ed}"]
    expect phone.is_visible("1 pot left to place.")

    phone.click("Place pot {ed}")
    phone.click("Hand in my ballot")
    expect event.sheet_of("Bo").list?.ballot == event.pots("Ann Cy Ed") and phone.is_visible(is_in)
  })
}

test "a ballot that crosses a scratch is refused, and can be handed in again as it stands"
    with test_tabs {
  play(() => {
    event = started(6)
    (tab, di) = (event.open_as(event.cook("Ann")), event.pot("Di"))
    for number in event.pots("Flo Di Bo") { tab.click("Place pot {number}") }
    tab.set_network(:late_request(5s))
    tab.click("Hand in my ballot")
    tab.set_network(:ok)
    event.scratch("Di")
    wait(7s)
    expect tab.screen().contains("Pot {di} was scratched. This ballot wasn't counted")
    tab.click("Hand in my ballot")
    expect event.sheet_of("Ann").list?.ballot == event.pots("Flo Bo")

    // The draft still had Di's pot. If it were kept, it would hide a ballot from another device.
    event.vote("Ann", "Bo Flo")
    wait(2s)
    expect ballot_on(tab) == event.pots("Bo Flo") and tab.is_visible(is_in)
  })
}

test "in the final, a scratched cook is told so, and only ranks it if they were never in it"
    with test_tabs {
  play(() => {
    event = fair.with_scratches()
    event.open_final_after_scratches()
    (gus, ed) = (event.open_as(event.cook("Gus")), event.open_as(event.cook("Ed")))
    expect gus.texts(css("h2"))
      == ["You scratched your pot, number {event.pot("Gus")}", "Your tasting list: The final"]
    expect not gus.screen().contains("was scratched.")
    event.scratch_a_finalist()
    wait(2s)
    expect ed.texts(css("h2")) == ["You scratched your pot, number {event.pot("Ed")}"]
    expect gus.is_visible(notice_of(event.pot("Ed")))
    expect ballot_on(gus) == event.pots("Bo Di Cy")
  })
}

test "a pot that's put back has its old place on a ballot that's in, which stays in"
    with test_tabs {
  is_nudged = each(false, true)
  play(() => {
    event = started(8)
    event.vote("Ida", "Ann Gus Ed Cy")
    (judge, ed) = (event.open_as(event.cook("Ida")), event.pot("Ed"))
    event.host.send(event.scratching("Gus"))
    wait(2s)
    if is_nudged {
      for way in ["up", "down"] { judge.click("Move pot {ed} {way}") }
    }

    expect ballot_on(judge) == event.pots("Ann Ed Cy") and judge.is_visible(is_in)
    event.host.send(event.putting_back("Gus"))
    wait(2s)
    expect ballot_on(judge) == event.pots("Ann Gus Ed Cy") and judge.is_visible(is_in)
    expect not judge.screen().contains("was scratched")
  })
}

test "a pot that's put back has its old place and its note on an unfinished ballot" with test_tabs {
  meanwhile = each("nothing", "place", "rearrange")
  play(() => {
    event = started(8, host_cooks: true)
    [hal, bo, di, flo] = event.pots("Hal Bo Di Flo") else never
    phone = event.open_as(event.cook("Ann"))
    for number in [bo, hal, di] { phone.click("Place pot {number}") }
    phone.type("Your notes on pot {hal}", "Smoky")

    event.scratch("Hal")
    wait(2s)
    expect ballot_on(phone) == [bo, di]
    if meanwhile == "place" { phone.click("Place pot {flo}") }
    if meanwhile == "rearrange" { phone.click("Move pot {di} up") }
    event.put_back("Hal")
    wait(2s)

    (order, left): (List<Int>, List<Int>) = match meanwhile {
      "nothing" => ([bo, hal, di], [flo])
      "place" => ([bo, hal, di, flo], [])
      else => ([di, bo], [hal, flo].sorted())
    }

    expect ballot_on(phone) == order and phone.value("Your notes on pot {hal}") == "Smoky"
    expect phone.texts(css(".unplaced strong")) == left.map(number => Text("Pot {number}"))
    expect not phone.screen().contains("was scratched")
  })
}

test "a ballot that crosses a put-back is refused, and its order is kept" with test_tabs {
  play(() => {
    event = started(6)
    event.scratch("Di")
    tab = event.open_as(event.cook("Ann"))
    for number in event.pots("Flo Bo") { tab.click("Place pot {number}") }
    tab.set_network(:late_request(5s))
    tab.click("Hand in my ballot")
    tab.set_network(:ok)
    event.put_back("Di")
    wait(7s)
    expect tab.screen().contains("Place every pot on your tasting list exactly once.")
    tab.click("Place pot {event.pot("Di")}")
    tab.click("Hand in my ballot")
    expect event.sheet_of("Ann").list?.ballot == event.pots("Flo Bo Di")
  })
}

pub const wont_count = "This order won't count until you hand it in."

test "a correction that's made while a ballot is on its way stays on the screen" with test_tabs {
  meanwhile = each("move back", "undo", "nothing")
  play(() => {
    event = started(8)
    event.vote("Ann", "Bo Di Flo Ida")
    tab = event.open_as(event.cook("Ann"))
    (first, second) = (event.pots("Bo Di Flo Ida"), event.pots("Di Bo Flo Ida"))
    tab.click("Move pot {first[1]} up")
    tab.set_network(:late_request(3s))
    tab.click("Hand in my ballot")
    if meanwhile == "nothing" {
      wait(10s)
      expect ballot_on(tab) == second and tab.is_visible(is_in)
      return
    }

    tab.click(if meanwhile == "undo" { "Undo my changes" } else { "Move pot {first[1]} down" })
    expect ballot_on(tab) == first and tab.is_visible(wont_count)
    expect event.sheet_of("Ann").list?.ballot == first
    wait(10s)
    expect ballot_on(tab) == first and tab.is_visible(wont_count)
    expect event.sheet_of("Ann").list?.ballot == second

    tab.click("Hand in my ballot")
    expect event.sheet_of("Ann").list?.ballot == first and tab.is_visible(is_in)
  })
}
