import tasks
import test_tabs { css, open_tab }
import server/scenarios { becomes_true }
import ./account { join_by_form, joined }
import ./fair { with_cooks }
import ./main { play }
import ./entries
import ./lineup
import ./older_data { change_as }

with scenarios

test "someone joins, hosts a cookoff, and finds it listed" with test_tabs {
  play(() => {
    tab = open_tab("/")
    join_by_form(tab, "Hal")
    expect tab.is_visible("Nothing on the stove yet")
    tab.click("Host a cookoff")
    tab.type("Name of the cookoff", " ")
    tab.click("Create the cookoff")
    expect tab.is_visible("Name the cookoff, in up to 80 characters.")

    tab.type("Name of the cookoff", "Firehouse Chili")
    tab.type("Date", "2027-03-06")
    tab.type("Place and time", "Station 9, at noon")
    tab.click("Create the cookoff")
    tab.visit("/")
    expect tab.texts(css(".cookoffs h2")) == ["Firehouse Chili"]
    expect tab.texts(css(".facts li")) == ["Mar 6, 2027", "Station 9, at noon", "Hosted by Hal"]
  })
}

test "each person's list has only their own cookoffs, newest first" {
  play(() => {
    (hal, bo) = (joined("Hal"), joined("Bo"))
    for title in ["Spring", "Fall"] { _ = hal.send(Server.cookoffs.create(Details { title })) }
    expect hal.send(Server.cookoffs.mine()).map(it => Text(it.details.title)) == ["Fall", "Spring"]
    expect bo.send(Server.cookoffs.mine()).is_empty()
  })
}

const at_the_limit =
  "You can host up to 50 unfinished cookoffs. Finish or cancel one to make room for another."

fn creating() -> calls.ExportCall<Text> { Server.cookoffs.create(Details { title: "Another" }) }

test "with fifty unfinished cookoffs, a host gets one more for each that's canceled or finished" {
  play(() => {
    event = fair.started(6)
    hal = event.host
    ids = List.filled_by(49, _ => hal.send(creating()))
    for round in [Stage.first_round, Stage.final] {
      expect hal.send(creating()) fails e and e.message == at_the_limit
      event.all_vote()
      event.close(round)
    }

    _ = hal.send(creating())
    expect hal.send(creating()) fails e and e.message == at_the_limit

    hal.send(Server.cookoffs.cancel(ids[0], Seen.of(Phase { draw: 0, stage: :entries })))
    _ = hal.send(creating())
    expect hal.send(creating()) fails e and e.message == at_the_limit
  })
}

test "the cookoffs that someone only cooks in don't count, and aren't limited" {
  play(() => {
    event = with_cooks(1)
    (hal, ann) = (event.host, event.cook("Ann"))
    for _ in 0..50 { _ = ann.send(creating()) }
    code = hal.send(Server.lineup.get(hal.send(creating()))).code
    _ = ann.send(Server.entries.enter(code, Dish { name: "Red" }))
    expect ann.send(Server.cookoffs.mine()).size == 52
  })
}

test "of two requests at once for a fiftieth cookoff, only one succeeds" {
  set_time_limit(2m)
  play(() => {
    hal = joined("Hal")
    for _ in 0..49 { _ = hal.send(creating()) }
    replies = simulate(only: [], () => tasks.map_index(2, _ => hal.post_call(creating())))
    expect replies.count(reply => reply.status() == 200) == 1
    expect replies.count(reply => reply.contains(at_the_limit)) == 1
    expect hal.send(Server.cookoffs.mine()).size == 50
  })
}

test "an account that was saved with fifty-one keeps them, and has to cancel two to make another" {
  var db = older_data.saved()
  expect mine(backend.fake_user("hal"), db).size == 51
  another = NewCookoff { details: Details { title: "Another" }, code: "NEW" }
  seen = Seen.of(Phase { draw: 0, stage: :entries })
  for id in ["0", "1"] {
    expect change_as(edit db, "hal", (hal, it, tx) => {
      _ = another.save(hal, edit it, edit tx)
    }) fails calls.CallError(e) and e.message == at_the_limit

    change_as(edit db, "hal", (hal, it, _) => cancel(hal, edit it, id, seen))
  }

  change_as(edit db, "hal", (hal, it, tx) => { _ = another.save(hal, edit it, edit tx) })
}

test "the form for a fifty-first cookoff says to finish or cancel one" with test_tabs {
  play(() => {
    hal = joined("Hal")
    for _ in 0..50 { _ = hal.send(creating()) }
    tab = hal.open_tab("/new")
    tab.type("Name of the cookoff", "One too many")
    tab.click("Create the cookoff")
    expect tab.is_visible(at_the_limit) and tab.address() == "/new"
  })
}

// Comparing every pair of cookoffs would take minutes, which is past the time limit of a test.
test "listing the cookoffs of someone who hosts and cooks in thousands doesn't tie up the server" {
  set_time_limit(1m)
  var db = State {}
  ids = List.filled_by(150_000, number => Text(Int(number).zero_pad(6)))
  for id in ids {
    db.cookoffs.insert(id, Cookoff { host_id: "hal", code: id, details: Details { title: "Fair" } })
    db.entries.insert((id, "hal"), state.Entry { dish: Dish { name: "Red" }, table: :a })
  }

  expect mine(backend.fake_user("hal"), db).map(it => it.id) == ids.reversed()
}

test "the host copies the link, and replacing the code ends the old one" with test_tabs {
  play(() => {
    event = with_cooks(1)
    (tab, bo) = (event.open_as(event.host), joined("Bo"))
    tab.click("Copy link")
    expect tab.copied() is some(link)
      and link.starts_with("http")
      and link.ends_with("/join/{event.code}")
    tab.click("New code")
    tab.click("Replace it")
    expect bo.send(Server.entries.invitation(event.code)) fails e and e.kind is :not_found
    expect bo.send(Server.entries.invitation(tab.texts(css(".code"))[0])).id == event.id
  })
}

test "a cook's screen follows the host's edit, and then the cancellation" with test_tabs {
  play(() => {
    event = with_cooks(1)
    (hal, ann) = (event.open_as(event.host), event.open_as(event.cook("Ann")))
    expect not ann.is_visible("Edit details") and not ann.is_visible(event.code)
    hal.click("Edit details")
    hal.type("Name of the cookoff", "State Fair")
    hal.click("Save")
    expect becomes_true(5s, () => ann.is_visible("State Fair"))

    hal.click("Cancel the cookoff")
    hal.click("Yes, cancel it")
    expect hal.is_visible("Nothing on the stove yet")
    expect becomes_true(
      5s,
      () => ann.is_visible("That cookoff has been canceled, or you aren't part of it."),
    )
    expect event.cook("Ann").send(Server.cookoffs.mine()).is_empty()
  })
}

test "canceling in the final deletes every dish and ballot, even those of an earlier draw" {
  play(() => {
    event = fair.started(6)
    event.all_vote()
    event.reopen()
    event.start()
    event.all_vote()
    event.close(:first_round)
    event.all_vote()
    tables = ["cookoffs", "entries", "ballots"]
    expect tables.map(name => scenarios.stored_rows(name).size) == [1, 6, 14]
    event.host.send(Server.cookoffs.cancel(event.id, Seen.of(event.phase())))
    expect tables.all(name => scenarios.stored_rows(name).is_empty())
  })
}

test "a host who enters a dish has both views" with test_tabs {
  play(() => {
    event = with_cooks(0)
    tab = event.open_as(event.host)
    tab.click("Enter a dish of your own")
    tab.type("Dish name", "House Red")
    tab.click("Enter my dish")
    expect tab.is_visible("Copy link")
    tab.click("Cooking and judging")
    expect tab.texts(css(".own-dish h3")) == ["House Red"]
  })
}

test "a cook can't edit or cancel the cookoff, and an admin can't even see it" {
  play(() => {
    event = with_cooks(1)
    (ann, id) = (event.cook("Ann"), event.id)
    renaming = Edit.of(Details { title: "County Fair" }, Details { title: "Mine" })
    expect ann.send(Server.cookoffs.change_details(id, renaming)) fails e and e.kind is :forbidden
    expect ann.send(Server.cookoffs.replace_code(id)) fails e and e.kind is :forbidden
    expect ann.send(Server.cookoffs.cancel(id, Seen.of(event.phase()))) fails e
      and e.message == "Only the host can do that."
    expect account.signed_in("admin").send(Server.cookoffs.overview(id)) fails e
      and e.kind is :not_found
  })
}
