import tasks
import test_tabs { css }
import server/scenarios { TestClient, wait }
import ../share/terms { Stage }
import ./account { joined }
import ./fair { Fair, in_final, started }
import ./main { play }
import ./older_data { change_as }
import ./tasting

with scenarios

fn groups_for(event: Fair, person: TestClient) -> List<Turnout> {
  person.send(Server.rounds.progress(event.id)).groups
}

test "the best two from each table reach the final, and everyone else ranks it" {
  play(() => {
    event = in_final()
    for name in ["Ann", "Ed", "Di"] {
      list = event.sheet_of(name).list else never
      expect list.samples.map(sample => sample.number) == event.pots("Cy Gus Bo Flo").sorted()
    }

    for name in ["Cy", "Gus", "Bo", "Flo"] {
      expect event.sheet_of(name).list is none
      expect event.cook(name).send(event.ballot(:final, "Cy Gus Bo Flo")) fails e
        and e.message == "You can't rank a group that has your own dish in it."
    }
  })
}

test "only the host closes a round, once, and only with two ballots in each group" {
  play(() => {
    event = started(6)
    for judge in ["Bo", "Di"] { event.vote(judge, "Ann Cy Ed") }
    for _ in 0..2 { event.vote("Ann", "Bo Di Flo") }
    expect event.close(:first_round) fails e
      and e.message == "Table B needs at least 2 ballots, or its result would give one away."

    event.vote("Cy", "Bo Di Flo")
    expect event.cook("Ann").send(Server.rounds.close(event.id, event.phase())) fails e
      and e.kind is :forbidden
    event.close(:first_round)
    event.all_vote()
    for round in [Stage.entries, Stage.first_round, Stage.results] {
      expect event.close(round) fails e and e.message == "That round isn't open."
    }
  })
}

const needs_most = "You have a dish in this, so more than half of each group's judges must vote."

test "among sixty cooks, a host who cooks needs 16 ballots for a table, and 29 for the final" {
  set_time_limit(2m)
  play(() => {
    event = started(60, host_cooks: true)
    for group in [Group.table_a, Group.table_b] { event.some_vote(group, 2) }
    expect event.close(:first_round) fails e
      and e.message == "Table A needs 14 more ballots. Table B needs 14 more ballots. {needs_most}"

    event.some_vote(:table_a, 16)
    event.some_vote(:table_b, 15)
    expect event.close(:first_round) fails e
      and e.message == "Table B needs 1 more ballot. {needs_most}"
    event.some_vote(:table_b, 16)
    event.close(:first_round)

    event.some_vote(:final, 28)
    expect event.close(:final) fails e
      and e.message == "The final needs 1 more ballot. {needs_most}"
    event.some_vote(:final, 29)
    event.close(:final)
  })
}

test "among sixty cooks, a host with no dish needs only two ballots for each group" {
  set_time_limit(2m)
  play(() => {
    event = started(60)
    for group in [Group.table_a, Group.table_b] { event.some_vote(group, 2) }
    event.close(:first_round)
    event.some_vote(:final, 2)
    event.close(:final)
    expect event.phase().stage == :results
  })
}

test "a host who cooks needs most of the final's ballots, whether or not their pot is in it" {
  is_finalist = each(true, false)
  play(() => {
    event = started(8, host_cooks: true)
    hal_last = event.cooks.keys()
    event.these_vote(if is_finalist { hal_last.reversed() } else { hal_last })
    event.close(:first_round)
    expect (event.sheet_of("Hal").list is none) == is_finalist

    event.some_vote(:final, 2)
    expect event.close(:final) fails e
      and e.message == "The final needs 1 more ballot. {needs_most}"
    event.some_vote(:final, 3)
    event.close(:final)
  })
}

test "a first round that was saved with few ballots stands, and its final takes five of eight" {
  var db = older_data.saved()
  id = "hurried"
  current = copy db.cookoffs.get(id)?.contest else never
  (judges, ranking) = (current.judges_of(:final), current.numbers_left_in(:final))
  expect judges.size == 8
  for voted, judge in judges[..5] {
    expect change_as(
      edit db,
      "hal",
      (hal, it, _) => close(hal, edit it, id, current.phase()),
    ) fails calls.CallError(e) and e.message.starts_with("The final needs {5 - voted} more ballot")
    change_as(
      edit db,
      judge,
      (cook, it, _) => tasting.hand_in(cook, edit it, id, 1, :final, ranking),
    )
  }

  change_as(edit db, "hal", (hal, it, _) => close(hal, edit it, id, current.phase()))
  expect db.cookoffs.get(id) is some(cookoff)
    and cookoff.is_over()
    and cookoff.contest.first_round == current.first_round
}

test "a host who cooks is shown which group is short, and by how many ballots" with test_tabs {
  play(() => {
    event = started(7, host_cooks: true)
    tab = event.open_as(event.host)
    expect tab.is_visible(
      "Table A needs 2 more ballots. Table B needs 3 more ballots. {needs_most}"
    )
    for group in [Group.table_a, Group.table_b] { event.some_vote(group, 2) }
    wait(2s)
    expect tab.is_visible("Table B needs 1 more ballot. {needs_most}")
    expect tab.is_disabled("Close the first round")
    expect event.close(:first_round) fails e and e.kind is :invalid

    event.some_vote(:table_b, 3)
    wait(2s)
    tab.click("Close the first round")
    tab.click("Count them")
    event.some_vote(:final, 1)
    wait(2s)
    expect tab.is_visible("The final needs 1 more ballot. {needs_most}")

    event.some_vote(:final, 2)
    wait(2s)
    tab.click("Reveal the results")
    tab.click("Count them")
    expect tab.texts(css("[aria-current=step]")) == ["Results"]
  })
}

test "a ballot that's sent as the round closes is counted exactly if it's accepted" {
  play(() => {
    event = started(6)
    for judge in ["Bo", "Di"] { event.vote(judge, "Ann Cy Ed") }
    event.vote("Ann", "Bo Di Flo")
    event.vote("Cy", "Bo Flo Di")
    event.vote("Ed", "Bo Di Flo")
    requests = [
      (event.cook("Ed"), event.ballot(:table_b, "Bo Flo Di")),
      (event.host, Server.rounds.close(event.id, event.phase())),
    ]

    replies =
      simulate(only: [], () => tasks.map_index(2, i => requests[i].0.post_call(requests[i].1)))
    finalists = if replies[0].status() == 200 { "Ann Cy Bo Flo" } else { "Ann Cy Bo Di" }
    expect groups_for(event, event.host)[0].pots.map(pot => pot.number)
      == event.pots(finalists).sorted()
  })
}

test "a cook learns how many have voted, and the host also learns who and whose" {
  play(() => {
    event = started(7)
    event.vote("Cy", "Bo Di Flo")
    (for_host, for_cook) = (groups_for(event, event.host), groups_for(event, event.cook("Ann")))
    expect for_cook.map(it => (it.ballot_count, it.judge_count)) == [(0, 3), (1, 4)]
    expect for_cook.all(it => it.awaited.is_empty() and it.pots.all(pot => pot.cook is none))
    expect for_host.map(it => it.awaited.join(" ")) == ["Bo Di Flo", "Ann Ed Gus"]
    for pot in for_host.flat_map(it => it.pots) {
      expect event.pots(pot.cook else never) == [pot.number]
    }
  })
}

test "a stranger isn't told how a round is going" {
  play(() => {
    expect groups_for(started(6), joined("Mal")) fails e and e.kind is :not_found
  })
}

test "a host who cooks isn't told whose pot is whose, or who was knocked out" {
  play(() => {
    event = started(6, host_cooks: true)
    first_round = groups_for(event, event.host)
    expect first_round.map(it => it.awaited.join(" ")) == ["Bo Di Hal", "Ann Cy Ed"]
    event.all_vote()
    event.close(:first_round)
    last = groups_for(event, event.host)
    expect last[0].awaited.is_empty()
    expect (first_round + last).all(it => it.pots.all(pot => pot.cook is none))
  })
}

test "the host watches the ballots come in, and closes the round without the last" with test_tabs {
  play(() => {
    event = started(7)
    (tab, ann, gus) = (
      event.open_as(event.host),
      event.open_as(event.cook("Ann")),
      event.open_as(event.cook("Gus")),
    )
    expect tab.is_disabled("Close the first round")
    for judge in ["Bo", "Di", "Flo"] { event.vote(judge, "Ann Cy Ed Gus") }
    for judge in ["Ann", "Ed"] { event.vote(judge, "Flo Di Bo") }
    wait(2s)
    for screen in [tab, ann] {
      expect screen.texts(css(".turnout")) == ["Table A 3 of 3 ballots", "Table B 2 of 4 ballots"]
      expect screen.count(css(".slips span")) == 7 and screen.count(css(".filled")) == 5
    }

    expect tab.texts(css(".awaited")) == ["Waiting for Cy, Gus"]
    tab.click("Close the first round")
    expect tab.is_visible("Count with 2 ballots missing?")
    tab.click("Count them")
    wait(2s)
    finalists = tab.texts(css(".cook"))
    expect finalists.sorted() == ["Ann", "Cy", "Di", "Flo"]
    expect tab.texts(css(".pots .sr-only"))
      == event.pots(finalists.join(" ")).map(number => Text("Pot {number}"))
    expect ann.texts(css("h2")) == ["You're in the final!"]
    expect gus.texts(css("h2"))
      == ["Your pot is out, so you pick the winner", "Your tasting list: The final"]
  })
}

test "a cook whose ballot arrives after the round has closed is told so" with test_tabs {
  play(() => {
    event = started(6)
    event.all_vote()
    tab = event.open_as(event.cook("Ed"))
    tab.click("Move pot {event.pot("Flo")} up")
    tab.set_network(:late_request(5s))
    tab.click("Hand in my ballot")
    tab.set_network(:ok)
    event.close(:first_round)
    wait(7s)
    expect tab.screen().contains("The host has closed that round, so this ballot wasn't counted.")
  })
}

test "a question that was left open doesn't close the next round" with test_tabs {
  play(() => {
    event = started(6)
    event.all_vote()
    tab = event.open_as(event.host)
    tab.click("Close the first round")
    event.close(:first_round)
    event.all_vote()
    wait(2s)
    tab.click("Count them")
    expect tab.screen().contains("That round isn't open.")
    expect tab.texts(css("[aria-current=step]")) == ["Final"]
  })
}

test "a question that was left open doesn't close the first round of a later draw" with test_tabs {
  play(() => {
    event = started(6)
    event.all_vote()
    tab = event.open_as(event.host)
    tab.click("Close the first round")
    event.reopen()
    event.start()
    for judge in ["Ann", "Cy"] { event.vote(judge, "Bo Di Flo") }
    for judge in ["Bo", "Di"] { event.vote(judge, "Ann Cy Ed") }
    wait(2s)
    tab.click("Count them")
    expect tab.texts(css("[aria-current=step]")) == ["First round"]
    expect tab.screen().contains("That round isn't open.")
  })
}

test "a host who cooks is reminded of their own ballot" with test_tabs {
  play(() => {
    event = started(6, host_cooks: true)
    tab = event.open_as(event.host)
    expect tab.is_visible("To do") and tab.count(css(".cook")) == 0
    event.all_vote()
    wait(2s)
    expect not tab.is_visible("To do")
  })
}
