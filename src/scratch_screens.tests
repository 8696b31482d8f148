// What each screen shows of a scratch. scratches.tests has what the server answers.
import test_tabs { css }
import server/scenarios { wait }
import ./ballot_paper { ballot_on, is_in }
import ./fair { started }
import ./main { play }

with scenarios, test_tabs

// ## Scratching a pot

test "a cook is asked before scratching their pot, and everyone then sees its number" {
  play(() => {
    event = started(6)
    (tab, host, ann) =
      (event.open_as(event.cook("Ann")), event.open_as(event.host), event.pot("Ann"))
    others = ["Bo", "Cy"].map(name => event.open_as(event.cook(name)))
    tab.click("Scratch pot {ann}")
    tab.click("Keep it")
    expect event.sheet_of("Ann").scratched_by is none
    tab.click("Scratch pot {ann}")
    tab.click("Scratch it")
    wait(2s)
    expect tab.is_visible("You scratched your pot, number {ann}")
    expect not tab.is_visible("Scratch pot {ann}") and not host.is_visible("Scratch pot {ann}")
    expect host.texts(css(".pots li:has(.badge) :is(.sr-only, .cook, .badge)"))
      == ["Pot {ann}", "Ann", "Scratched"]
    for other in others {
      expect other.texts(css(".scratches")) == ["Pot {ann} was scratched."]
      expect not other.screen().contains("Ann")
    }

    others[1].click("Scratch pot {event.pot("Cy")}")
    others[1].click("Scratch it")
    expect others[1].screen().contains("Table A has to keep 2 pots")
  })
}

test "the host scratches a finalist, and only the final's scratches are shown" {
  play(() => {
    event = fair.with_scratches()
    event.open_final_after_scratches()
    [ann, bo, cy] = event.pots("Ann Bo Cy") else never
    (host, finalist, judge) =
      (event.open_as(event.host), event.open_as(event.cook("Cy")), event.open_as(event.cook("Ann")))
    expect finalist.is_visible("Scratch pot {cy}") and not judge.is_visible("Scratch pot {ann}")
    expect host.count(css(".pots .badge")) == 0 and host.count(css(".pots button")) == 4
    host.click("Scratch pot {bo}")
    host.click("Scratch it")
    wait(2s)
    expect event.sheet_of("Bo").scratched_by == :host
    for tab in [finalist, judge] {
      expect tab.texts(css(".scratches")) == ["Pot {bo} was scratched."]
    }
  })
}

test "a host is told when a scratch will do, and one who cooks is offered only their own" {
  has_dish = each(false, true)
  play(() => {
    event = started(6, host_cooks: has_dish)
    event.scratch("Ann")
    tab = event.open_as(event.host)
    expect tab.screen().contains("scratching it will do, as long as its table keeps two.")
    expect tab.screen().contains("ask its cook to scratch it") == has_dish
    expect tab.count(css(".pots .badge")) == 1
    expect tab.count(css(".pots button")) == if has_dish { 0 } else { 5 }
    if not has_dish { return }

    own = event.pot("Hal")
    tab.click(css("[role=tab]:last-of-type"))
    tab.click("Scratch pot {own}")
    tab.click("Scratch it")
    expect tab.is_visible("You scratched your pot, number {own}")
  })
}

test "a question that was left open doesn't scratch a pot from the final" {
  is_host = each(false, true)
  play(() => {
    event = started(6)
    event.all_vote()
    tab = event.open_as(if is_host { event.host } else { event.cook("Ann") })
    tab.click("Scratch pot {event.pot("Ann")}")
    event.close(:first_round)
    wait(2s)

    // The host's question goes with the first round's board, and the cook's stays.
    expect tab.is_visible("Scratch it") != is_host
    if not is_host {
      tab.click("Scratch it")
      expect tab.screen().contains("The cookoff has moved on, so the pot wasn't scratched.")
    }

    expect event.sheet_of("Ann").scratched_by is none
  })
}

// ## A judge's tasting list

fn notice_of(pot: Int) -> Text {
  "Pot {pot} was scratched. Your order for the others stays as it was."
}

test "a scratched pot drops out of a ballot that's in, which stays in" {
  play(() => {
    event = started(8)
    event.vote("Cy", "Ida Di Flo Bo")
    (judge, cook) = (event.open_as(event.cook("Cy")), event.open_as(event.cook("Ida")))
    ida = event.pot("Ida")
    event.host.send(event.scratching("Ida"))
    wait(2s)
    expect ballot_on(judge) == event.pots("Di Flo Bo") and judge.is_visible(notice_of(ida))
    expect judge.is_visible(is_in) and judge.is_disabled("Hand in my ballot")
    expect cook.texts(css("h2"))
      == ["The host scratched your pot, number {ida}", "Your tasting list: Table A"]
    expect not cook.is_visible(notice_of(ida))
  })
}

test "a scratched pot drops out of an unfinished ballot, and the rest and the notes stay" {
  play(() => {
    event = started(8)
    phone = event.open_as(event.cook("Bo"))
    [ann, cy, ed, gus] = event.pots("Ann Cy Ed Gus") else never
    for number in [ann, gus, cy] { phone.click("Place pot {number}") }
    phone.type("Your notes on pot {cy}", "Smoky")
    event.scratch("Gus")
    wait(2s)
    expect phone.is_visible(notice_of(gus)) and ballot_on(phone) == [ann, cy]
    expect phone.texts(css(".rank")) == ["1st", "2nd"]
    expect phone.value("Your notes on pot {cy}") == "Smoky"
    expect phone.texts(css(".unplaced strong")) == ["Pot {ed}"]
    expect phone.is_visible("1 pot left to place.")

    phone.click("Place pot {ed}")
    phone.click("Hand in my ballot")
    expect event.sheet_of("Bo").list?.ballot == event.pots("Ann Cy Ed") and phone.is_visible(is_in)
  })
}

test "a ballot that crosses a scratch is refused, and can be handed in again as it stands" {
  play(() => {
    event = started(6)
    (tab, di) = (event.open_as(event.cook("Ann")), event.pot("Di"))
    for number in event.pots("Flo Di Bo") { tab.click("Place pot {number}") }
    tab.set_network(:late_request(5s))
    tab.click("Hand in my ballot")
    tab.set_network(:ok)
    event.scratch("Di")
    wait(7s)
    expect tab.screen().contains("Pot {di} was scratched. This ballot wasn't counted")
    tab.click("Hand in my ballot")
    expect event.sheet_of("Ann").list?.ballot == event.pots("Flo Bo")

    // The draft still had Di's pot. If it were kept, it would hide a ballot from another device.
    event.vote("Ann", "Bo Flo")
    wait(2s)
    expect ballot_on(tab) == event.pots("Bo Flo") and tab.is_visible(is_in)
  })
}

test "in the final, a scratched cook is told so, and only ranks it if they were never in it" {
  play(() => {
    event = fair.with_scratches()
    event.open_final_after_scratches()
    (gus, ed) = (event.open_as(event.cook("Gus")), event.open_as(event.cook("Ed")))
    expect gus.texts(css("h2"))
      == ["You scratched your pot, number {event.pot("Gus")}", "Your tasting list: The final"]
    expect not gus.screen().contains("was scratched.")
    event.scratch_a_finalist()
    wait(2s)
    expect ed.texts(css("h2")) == ["You scratched your pot, number {event.pot("Ed")}"]
    expect gus.is_visible(notice_of(event.pot("Ed")))
    expect ballot_on(gus) == event.pots("Bo Di Cy")
  })
}
