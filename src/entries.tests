import tasks
import test_tabs { css, open_tab }
import time
import server/scenarios { anonymous, wait }
import ./account { join_by_form, joined }
import ./fair { with_cooks }
import ./main { play }
import ./lineup
import ./cookoffs

with scenarios

test "each new cook joins the smaller table" {
  play(() => {
    var event = with_cooks(4)
    event.cook("Bo").send(Server.entries.withdraw(event.id))
    event.enter("Ed")
    seats = event.seats()
    expect seats.map(seat => Text("{seat.name} {seat.table.name}"))
      == ["Ann a", "Cy a", "Di b", "Ed b"]
    expect event.cook("Bo").send(Server.cookoffs.mine()).is_empty()
  })
}

test "entering takes an account and the code, however that's typed" {
  play(() => {
    (event, mal, dish) = (with_cooks(0), joined("Mal"), Dish { name: "Red" })
    expect anonymous().send(Server.entries.enter(event.code, dish)) fails e
      and e.kind is :signed_out
    expect mal.send(Server.entries.enter(event.id, dish)) fails e and e.kind is :not_found
    expect mal.send(Server.cookoffs.overview(event.id)) fails e and e.kind is :not_found
    expect mal.send(Server.entries.enter(event.code.lower_ascii().replace("-", " "), dish))
      == event.id
  })
}

test "a cook who enters from three devices at once has one dish" {
  play(() => {
    (event, ann) = (with_cooks(0), joined("Ann"))
    replies = tasks.map_index(3, i => ann.post_call(Server.entries.enter(event.code, Dish {
      name: "Try {i}",
    })))

    expect replies.count(reply => reply.contains("You already have a dish in this cookoff.")) == 2
    expect ann.send(Server.cookoffs.overview(event.id)).cook_count == 1
  })
}

test "a date that has passed doesn't close the entries, and a host who cooks is listed once" {
  play(() => {
    hal = joined("Hal")
    id = hal.send(Server.cookoffs.create(Details {
      title: "Late",
      date: time.Date.parse("2020-01-01"),
    }))

    _ = hal.send(Server.entries.enter(hal.send(Server.lineup.get(id)).code, Dish { name: "Red" }))
    expect hal.send(Server.cookoffs.mine()).map(it => it.part) == [:cooking_host]
  })
}

test "the sixtieth cook is the last" {
  cookoff = Cookoff { host_id: "hal", code: "FAIR", details: Details { title: "Fair" } }
  zed = backend.fake_user("zed")
  var db = State {}
  for cook in 0..60 {
    expect entry_refusal(db, zed, "fair", cookoff) is none
    db.entries.insert(("fair", "{cook}"), Entry { dish: Dish { name: "Red" }, table: :a })
  }

  expect entry_refusal(db, zed, "fair", cookoff) == "This cookoff is full, with 60 cooks."
}

const too_late_for_host = "You can't enter a dish, since the pots have been numbered, and a host may have seen whose is whose."

test "after a reopen, a latecomer can enter, but not a host who has seen whose pot is whose" {
  play(() => {
    var event = fair.started(6)
    event.reopen()
    expect event.enter("Hal") fails e and e.message == too_late_for_host
    event.enter("Gus")
    event.host.send(Server.lineup.shuffle(event.id))
    expect event.seats().map(seat => seat.name) == fair.names[..7]
  })
}

test "a host keeps their dish through a reopen, but can't enter again once it's gone" {
  is_withdrawn = each(true, false)
  play(() => {
    var event = fair.started(6, host_cooks: true)
    event.reopen()
    correction = Edit.of(Dish { name: "Hal's Red" }, Dish { name: "Verde" })
    _ = event.host.send(Server.entries.change_dish(event.id, correction))
    expect event.host.send(Server.cookoffs.overview(event.id)).dish?.name == "Verde"

    event.host.send(
      if is_withdrawn {
        Server.entries.withdraw(event.id)
      } else {
        Server.lineup.remove(event.id_of("Hal"), event.id)
      }
    )

    expect event.enter("Hal") fails e and e.message == too_late_for_host
  })
}

test "before any numbering, a host may withdraw and enter again" {
  play(() => {
    var event = with_cooks(6, host_cooks: true)
    event.host.send(Server.entries.withdraw(event.id))
    event.enter("Hal")
    expect event.host.send(Server.cookoffs.overview(event.id)).part == :cooking_host
  })
}

// ## Through the page

test "a host who can't enter is told why, and isn't offered the form" with test_tabs {
  play(() => {
    event = fair.started(6)
    tab = event.open_as(event.host)
    tab.click("Reopen entries")
    tab.click("Yes, reopen them")
    expect tab.is_visible(too_late_for_host) and not tab.is_visible("Enter a dish of your own")
    tab.visit("/join/{event.code}")
    expect tab.is_visible(too_late_for_host) and tab.count(css("form")) == 0
  })
}

test "a newcomer follows the host's link, joins, and enters a dish" with test_tabs {
  play(() => {
    event = with_cooks(1)
    tab = open_tab("/join/{event.code}")
    join_by_form(tab, "Bo")
    expect tab.is_visible("County Fair") and tab.is_visible("Hosted by Hal")
    tab.type("Dish name", "Ghost Rider")
    tab.type("Heat", "fiery")
    tab.type("Allergens, if any", "peanuts")
    tab.click("Enter my dish")
    expect tab.address() == "/cookoffs/{event.id}"
    expect tab.is_visible("2 cooks have entered. It takes 6 to start.")
    expect tab.count(css(".field .pot")) == 6 and tab.count(css(".field .vacant")) == 4
    expect tab.texts(css(".own-dish h3, .heat, .allergens"))
      == ["Ghost Rider", "Fiery", "Contains peanuts"]
    expect tab.count(css(".heat svg")) == 4

    tab.visit("/join/{event.code}")
    expect tab.is_visible("Your dish is entered.")
    tab.visit("/")
    expect tab.texts(css(".standing span")) == ["Entries", "Cooking", "2 cooks"]
  })
}

test "a cook who is removed is told so, and can enter again by the same link" with test_tabs {
  play(() => {
    var event = with_cooks(6)
    tab = event.open_as(event.cook("Ed"))
    event.remove("Ed")
    wait(2s)
    expect tab.is_visible("That cookoff has been canceled, or you aren't part of it.")

    tab.visit("/join/{event.code}")
    tab.type("Dish name", "x".repeat(61))
    tab.click("Enter my dish")
    expect tab.is_visible("Name your dish, in up to 60 characters.")
    tab.type("Dish name", "x".repeat(60))
    tab.click("Enter my dish")
    expect tab.texts(css(".own-dish h3")) == ["x".repeat(60)]
    expect event.seats().filter(seat => seat.table == :a).map(seat => seat.name)
      == ["Ann", "Cy", "Ed"]
  })
}

test "a code can be typed in, and a wrong one is explained" with test_tabs {
  play(() => {
    (event, tab) = (with_cooks(0), joined("Bo").open_tab("/"))
    tab.type("Have a code from a host?", "NOPE")
    tab.click("Find it")
    expect tab.is_visible("No cookoff has that code. Check it with your host.")
    tab.click("Go to your cookoffs")
    tab.type("Have a code from a host?", event.code.lower_ascii())
    tab.click("Find it")
    expect tab.is_visible("Enter my dish")
  })
}

test "a dot in place of a code is explained" with test_tabs {
  play(() => {
    tab = joined("Bo").open_tab("/")
    tab.type("Have a code from a host?", ".")
    tab.click("Find it")
    expect tab.screen().contains("Check it with your host.")
  })
}

// A code goes into an address, where each of these but the last two has a meaning.
const keys: List<Text> = [".", "/", "\\", "?", "#", "%", "%2e", ";", " ", "K", "é"]

test "whatever is typed as a wrong code, the person is told to check it" with test_tabs {
  set_time_limit(2m)
  first = each(keys)
  play(() => {
    tab = joined("Bo").open_tab("/")
    for second in keys {
      if (first + second).is_blank() { continue }  // The button is disabled.
      tab.type("Have a code from a host?", first + second)
      tab.click("Find it")
      expect tab.screen().contains("Check it with your host.")
      tab.visit("/")
    }
  })
}

test "a cook renames their dish, and then withdraws it" with test_tabs {
  play(() => {
    tab = with_cooks(1).cook("Ann").open_tab("/")
    tab.click("County Fair")
    tab.click("Edit dish")
    tab.type("Dish name", "Verde")
    tab.click("Save")
    expect tab.texts(css(".own-dish h3")) == ["Verde"]
    tab.click("Withdraw")
    tab.click("Withdraw it")
    expect tab.is_visible("Nothing on the stove yet")
  })
}
