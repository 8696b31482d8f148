// What a host is told when cooks stay away, so that a final isn't left without its judges.
import test_tabs { BrowserTab, css }
import server/scenarios { wait }
import ./fair { Fair, started }
import ./main { play }
import ./outlook { Outlook }
import ./rounds

with scenarios, test_tabs

fn card_gives(tab: BrowserTab, count: Int) -> Bool {
  tab.screen().contains("The final is sure of its ballots once this round has {count}, over both")
}

// This leaves the question open.
fn is_warned_by(tab: BrowserTab, button: Str) -> Bool {
  wait(2s)
  tab.click(button)
  expect tab.is_visible("Count them")
  tab.has_text(css("dialog"), "The final may never be finished, and it can't be reopened.")
}

// The last `count` cooks to enter, from the last back. So Hal is first, if he cooks.
fn latest(event: Fair, count: Int) -> List<Text> { event.cooks.keys().reversed()[..count].list() }

// Everyone who is left votes in both rounds.
fn expect_results_with_no_warning(event: Fair, tab: BrowserTab) {
  for button in ["Close the first round", "Reveal the results"] {
    event.all_vote()
    expect not is_warned_by(tab, button)
    tab.click("Count them")
  }

  expect tab.texts(css("[aria-current=step]")) == ["Results"]
}

test "with one of six cooks away, the host is warned while entries can still be reopened" {
  goes_ahead = each(false, true)
  play(() => {
    var event = started(6)
    tab = event.open_as(event.host)
    event.host.send(event.scratching("Ed"))
    for judge in ["Bo", "Di", "Flo"] { event.vote(judge, "Ann Cy") }
    for judge in ["Ann", "Cy"] { event.vote(judge, "Flo Bo Di") }
    expect is_warned_by(tab, "Close the first round")
    expect tab.has_text(css("dialog"), "this round has 6, and 5 are in.")
    expect tab.has_text(css("dialog"), "You can wait for more, or reopen entries.")
    expect card_gives(tab, 6) and tab.screen().contains("a scratched pot's cook still has to judge")
    if goes_ahead {
      tab.click("Count them")
      expect tab.texts(css(".cook")).sorted() == ["Ann", "Bo", "Cy", "Flo"]
      return
    }

    tab.click("Cancel")
    tab.click("Reopen entries")
    tab.click("Yes, reopen them")
    event.remove("Ed")
    event.enter("Gus")
    event.start()
    expect_results_with_no_warning(event, tab)
  })
}

// The worst case, in which every pot that reaches the final takes away a judge who is there.
test "a host is warned in just the fields where those who came may not finish the final" {
  set_time_limit(3m)
  (cook_count, host_cooks, away_count) = (each(6..=10), each(false, true), each(0..=3))
  play(() => {
    event = started(cook_count, host_cooks: host_cooks)
    present = latest(event, cook_count - away_count)
    event.these_vote(present)
    tab = event.open_as(event.host)
    if tab.is_disabled("Close the first round") { return }
    is_warned = is_warned_by(tab, "Close the first round")
    tab.click("Count them")
    event.these_vote(present)
    is_finished = event.host.post_call(Server.rounds.close(event.id, event.phase())).status() == 200
    expect is_warned != is_finished
  })
}

test "seven cooks can spare one, but not one from each table, scratched or not" {
  (present, is_scratched) = (each(6, 5), each(false, true))
  play(() => {
    event = started(7)
    if is_scratched {
      for name in fair.names[present..7] { event.host.send(event.scratching(name)) }
    }

    event.these_vote(fair.names[..present])
    tab = event.open_as(event.host)
    expect card_gives(tab, 6) and is_warned_by(tab, "Close the first round") == (present == 5)
    if present == 5 { return }

    tab.click("Count them")
    event.these_vote(fair.names[..present])
    expect not is_warned_by(tab, "Reveal the results")
    expect tab.texts(css(".turnout")) == ["The final 2 of 3 ballots"]
    tab.click("Count them")
    expect tab.texts(css("[aria-current=step]")) == ["Results"]
  })
}

test "a host who cooks is warned with six of eight ballots, and not once the two are removed" {
  is_reversed = each(false, true)
  play(() => {
    var event = started(8, host_cooks: true)
    tab = event.open_as(event.host)
    for name in ["Flo", "Gus"] { event.scratch(name) }

    // Hal's pot is ranked first, or else last.
    present: List<Text> = ["Hal", "Ann", "Bo", "Cy", "Di", "Ed"]
    event.these_vote(if is_reversed { present.reversed() } else { present })
    expect card_gives(tab, 7) and is_warned_by(tab, "Close the first round")
    tab.click("Cancel")

    event.reopen()
    for name in ["Flo", "Gus"] { event.remove(name) }
    event.start()
    wait(2s)
    expect card_gives(tab, 6)
    expect_results_with_no_warning(event, tab)
  })
}

test "the warning counts only the last draw's ballots, and the card goes with the first round" {
  play(() => {
    event = started(10, host_cooks: true)
    event.all_vote()
    event.reopen()
    event.start()
    tab = event.open_as(event.host)
    expect card_gives(tab, 8) and tab.is_visible("Reopen entries")

    event.some_vote(:table_a, 4)
    event.some_vote(:table_b, 3)
    expect is_warned_by(tab, "Close the first round")
    expect tab.has_text(css("dialog"), "if this round has 8, and 7 are in.")
    tab.click("Cancel")

    event.some_vote(:table_b, 4)
    expect not is_warned_by(tab, "Close the first round")
    tab.click("Count them")
    expect tab.texts(css("[aria-current=step]")) == ["Final"]
    expect not tab.is_visible("A latecomer, or a no-show?") and not tab.is_visible("Reopen entries")
  })
}

test "among sixty cooks, the card gives 33 to a host who cooks, and 6 to one with no dish" {
  set_time_limit(2m)
  (host_cooks, sure_at) = each((true, 33), (false, 6))
  play(() => {
    event = started(60, host_cooks: host_cooks)
    event.these_vote(latest(event, sure_at - 1))
    tab = event.open_as(event.host)
    expect card_gives(tab, sure_at) and is_warned_by(tab, "Close the first round")
    tab.click("Cancel")

    event.these_vote(latest(event, sure_at))
    expect not is_warned_by(tab, "Close the first round")
    tab.click("Count them")
    event.these_vote(latest(event, sure_at))
    expect not is_warned_by(tab, "Reveal the results")
    tab.click("Count them")
    expect tab.texts(css("[aria-current=step]")) == ["Results"]
  })
}

test "no cook but the host is told how many ballots make the final sure" {
  play(() => {
    event = started(6, host_cooks: true)
    asking = Server.rounds.progress(event.id)
    expect event.host.send(asking).outlook == Outlook { sure_at: 6, handed_in: 0, is_sure: false }
    expect event.cook("Ann").send(asking).outlook is none
  })
}
