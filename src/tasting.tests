import tasks
import test_tabs { css }
import server/scenarios { anonymous, wait }
import ../share/dish { Dish }
import ./entries
import ./account { joined }
import ./ballot_paper { ballot_on, is_in, wont_count }
import ./fair { started }
import ./main { play }

with scenarios

test "each cook's tasting list is the other table, in the order of its numbers" {
  play(() => {
    event = started(7)
    for (name, others) in [("Ann", "Bo Di Flo"), ("Bo", "Ann Cy Ed Gus")] {
      list = event.sheet_of(name).list else never
      expect list.samples.map(sample => sample.number) == event.pots(others).sorted()
    }
  })
}

// The cooks whose tasting lists have the warning, in place of the promise of secrecy.
fn warned(event: fair.Fair) -> Text {
  var found = List<Text>()
  for name in event.cooks.keys() {
    if event.sheet_of(name).list is none { continue }
    tab = event.open_as(event.cook(name))
    is_warned = tab.is_visible("With so few judges, the results may reveal how you voted.")
    expect tab.screen().contains("Nobody else will see how you ranked them.") != is_warned
    if is_warned { found.push(name) }
    tab.close()
  }

  found.join(" ")
}

test "a group's judges are warned before they vote, if there are fewer than four" with test_tabs {
  set_time_limit(2m)
  (cook_count, at_the_tables, in_the_final) =
    each((6, "Ann Bo Cy Di Ed Flo", "Ed Flo"), (7, "Bo Di Flo", "Ed Flo Gus"), (8, "", ""))

  play(() => {
    event = started(cook_count)
    expect warned(event) == at_the_tables
    event.all_vote()
    event.close(:first_round)
    expect warned(event) == in_the_final
  })
}

test "a cook places every pot, hands the ballot in, and changes their mind" with test_tabs {
  play(() => {
    event = started(6)
    tab = event.open_as(event.cook("Ann"))
    [ann, bo, di, flo] = event.pots("Ann Bo Di Flo") else never
    expect tab.texts(css("h2")) == ["Yours is pot {ann}, at Table A", "Your tasting list: Table B"]
    expect tab.texts(css(".unplaced strong")) == [bo, di, flo].sorted().map(n => Text("Pot {n}"))

    for number in [di, flo] { tab.click("Place pot {number}") }
    expect tab.is_visible("1 pot left to place.") and tab.is_disabled("Hand in my ballot")
    tab.click("Place pot {bo}")
    tab.click("Move pot {bo} up")
    expect ballot_on(tab) == [di, bo, flo] and tab.texts(css(".rank")) == ["1st", "2nd", "3rd"]
    tab.click("Hand in my ballot")
    expect tab.is_visible(is_in)

    tab.click("Move pot {di} down")
    expect tab.is_visible(wont_count)
    expect event.sheet_of("Ann").list?.ballot == event.pots("Di Bo Flo")
    tab.click("Undo my changes")
    tab.click("Move pot {flo} up")
    tab.click("Hand in my ballot")
    expect event.sheet_of("Ann").list?.ballot == event.pots("Di Flo Bo")
  })
}

test "a cook drags a pot up their ballot" with test_tabs {
  play(() => {
    event = started(6)
    event.vote("Ann", "Bo Di Flo")
    tab = event.open_as(event.cook("Ann"))
    [bo, di, flo] = event.pots("Bo Di Flo") else never
    tab.drag("Move Pot {flo}", "Move Pot {bo}")
    expect ballot_on(tab) == [flo, bo, di]
  })
}

test "a warning that's added during the tasting reaches the tasters" with test_tabs {
  play(() => {
    event = started(6)
    tab = event.open_as(event.cook("Ann"))
    tab.click("Place pot {event.pot("Bo")}")
    plain = Dish { name: "Bo's Red" }
    change = calls.Edit.of(plain, Dish { ..plain, heat: :fiery, allergens: "peanuts" })
    _ = event.cook("Bo").send(Server.entries.change_dish(event.id, change))
    wait(2s)
    expect tab.texts(css(".placed .allergens")) == ["Contains peanuts"]
    expect tab.texts(css(".placed .heat")) == ["Fiery"]
    expect tab.count(css(".allergens")) == 1
  })
}

test "the server refuses the ballots that the page doesn't offer" {
  play(() => {
    event = started(6)
    (ann, valid) = (event.cook("Ann"), event.ballot(:table_b, "Bo Di Flo"))
    expect ann.send(event.ballot(:table_a, "Ann Cy Ed")) fails e
      and e.message == "You can't rank a group that has your own dish in it."
    for cooks in ["Bo Di", "Bo Di Di", "Bo Di Flo Bo", "Ann Bo Di", "Ann Bo Di Flo"] {
      expect ann.send(event.ballot(:table_b, cooks)) fails e
        and e.message == "Place every pot on your tasting list exactly once."
    }

    expect event.host.send(valid) fails e and e.message == "Only the cooks get a ballot."
    expect joined("Mal").send(valid) fails e and e.kind is :not_found
    expect anonymous().send(valid) fails e and e.kind is :signed_out
    expect event.sheet_of("Ann").list?.ballot is none
  })
}

test "cooks who vote at the same moment each get their own ballot back" {
  play(() => {
    event = started(6)
    votes = [("Ann", "Bo Di Flo"), ("Cy", "Di Flo Bo"), ("Ed", "Flo Bo Di")]
    ballots = votes.map(vote => event.ballot(:table_b, vote.1))
    _ = simulate(
      only: [],
      () => tasks.map_index(3, i => event.cook(votes[i].0).post_call(ballots[i])),
    )
    for (judge, cooks) in votes {
      expect event.sheet_of(judge).list?.ballot == event.pots(cooks)
    }
  })
}

test "a ballot that was accepted survives a crash, and one that wasn't leaves the last intact" {
  play(() => {
    event = started(6)
    event.vote("Ann", "Bo Di Flo")
    second = event.ballot(:table_b, "Flo Di Bo")
    reply = simulate(() => event.cook("Ann").post_call(second))
    saved = event.sheet_of("Ann").list?.ballot
    expect saved == event.pots("Flo Di Bo")
      or (reply.end is not :status(200) and saved == event.pots("Bo Di Flo"))
  })
}
