// What a host is told when cooks stay away, so that a final isn't left without its judges.
import test_tabs { BrowserTab, css }
import server/scenarios { wait }
import ./fair { Fair, started }
import ./lineup
import ./main { play }
import ./tasting
import ./account

with scenarios, test_tabs

fn card_gives(tab: BrowserTab, count: Int) -> Bool {
  tab.screen().contains("The final is sure of its ballots once this round has {count}, over both")
}

// This leaves the question open.
fn is_warned_by(tab: BrowserTab, button: Str) -> Bool {
  wait(2s)
  tab.click(button)
  expect tab.is_visible("Count them")
  tab.has_text(css("dialog"), "The final may never be finished, and it can't be reopened.")
}

// Each of these who has a tasting list ranks it by number.
fn Fair.vote_by_number(self, cooks: [scenarios.TestClient]) {
  for cook in cooks {
    list = cook.send(Server.tasting.sheet(@id))?.list else continue
    ranking = list.samples.map(sample => sample.number)
    cook.send(Server.tasting.hand_in(@id, list.draw, list.group, ranking))
  }
}

fn Fair.remove(edit self, name: Str) {
  seats = @seats()
  seat = seats.first_where(it => it.name == name) else panic("no such cook")
  @host.send(Server.lineup.remove(seat.cook_id, @id))
  @cooks.retain(cook => cook.send(Server.account.my_name()) != name)
}

// Everyone who is left votes in both rounds.
fn expect_results_with_no_warning(event: Fair, tab: BrowserTab) {
  for button in ["Close the first round", "Reveal the results"] {
    event.all_vote()
    expect not is_warned_by(tab, button)
    tab.click("Count them")
  }

  expect tab.texts(css("[aria-current=step]")) == ["Results"]
}

test "with one of six cooks away, the host is warned while entries can still be reopened" {
  goes_ahead = each(false, true)
  play(() => {
    var event = started(6)
    tab = event.open_as(event.host)
    event.host.send(event.scratching("Ed"))
    for judge in ["Bo", "Di", "Flo"] { event.vote(judge, "Ann Cy") }
    for judge in ["Ann", "Cy"] { event.vote(judge, "Flo Bo Di") }
    expect is_warned_by(tab, "Close the first round")
    expect tab.has_text(css("dialog"), "this round has 6, and 5 are in.")
    expect tab.has_text(css("dialog"), "You can wait for more, or reopen entries.")
    expect card_gives(tab, 6) and tab.screen().contains("a scratched pot's cook still has to judge")
    if goes_ahead {
      tab.click("Count them")
      expect tab.texts(css(".cook")).sorted() == ["Ann", "Bo", "Cy", "Flo"]
      return
    }

    tab.click("Cancel")
    tab.click("Reopen entries")
    tab.click("Yes, reopen them")
    event.remove("Ed")
    event.cooks.push(event.entered("Gus"))
    event.start()
    expect_results_with_no_warning(event, tab)
  })
}
