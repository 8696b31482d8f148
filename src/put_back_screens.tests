// What each screen shows of a put-back. put_backs.tests has what the server answers.
import test_tabs { BrowserTab, css }
import server/scenarios { wait }
import ./ballot_paper { ballot_on, is_in }
import ./fair { started }
import ./main { play }

with scenarios, test_tabs

// ## Putting a pot back

fn offers(tab: BrowserTab) -> Int { tab.count(css("button", text: "Put back")) }

test "only whoever scratched a pot is offered its button, and the marks go when it's pressed" {
  is_by_host = each(false, true)
  play(() => {
    event = started(6)
    (ann, host, number) =
      (event.open_as(event.cook("Ann")), event.open_as(event.host), event.pot("Ann"))
    tabs = [ann, host, event.open_as(event.cook("Bo")), event.open_as(event.cook("Cy"))]
    usual = tabs.map(tab => tab.screen())
    scratcher = if is_by_host { host } else { ann }
    scratcher.click("Scratch pot {number}")
    expect scratcher.screen().contains("You can put it back until the round closes, or until")
    scratcher.click("Scratch it")
    wait(2s)
    expect tabs.map(offers) == if is_by_host { [0, 1, 0, 0] } else { [1, 0, 0, 0] }

    scratcher.click("Put back pot {number}")
    wait(2s)
    expect tabs.map(tab => tab.screen()) == usual
    expect tabs.all(tab => tab.count(css(".pot.scratched")) == 0)
  })
}

test "a finalist who puts their pot back is in the final again, and a table's pot has no button" {
  play(() => {
    event = fair.with_scratches()
    event.open_final_after_scratches()
    event.scratch_a_finalist()
    tabs = [event.cook("Ed"), event.cook("Gus"), event.host].map(person => event.open_as(person))
    expect tabs.map(offers) == [1, 0, 0]
    tabs[0].click("Put back pot {event.pot("Ed")}")
    expect tabs[0].texts(css("h2")) == ["You're in the final!"]
  })
}

// Others may see the board, where the button would show them which pot is the host's.
test "a host who cooks puts their pot back from their cook's screen, and not the board" {
  play(() => {
    event = started(6, host_cooks: true)
    own = event.pot("Hal")
    for name in ["Hal", "Ann"] { event.scratch(name) }
    expect event.host.send(event.putting_back("Ann")) fails e
      and e.message == "You can only put back your own pot."

    tab = event.open_as(event.host)
    expect offers(tab) == 0 and tab.count(css(".pots .badge")) == 2
    tab.click(css("[role=tab]:last-of-type"))
    expect offers(tab) == 1
    tab.click("Put back pot {own}")
    expect tab.is_visible("Yours is pot {own}, at Table B")
  })
}

test "a put-back that's refused is given the reason on the screen" {
  play(() => {
    event = started(6)
    event.host.send(event.scratching("Di"))
    (tab, di) = (event.open_as(event.host), event.pot("Di"))
    event.vote("Ann", "Flo Bo")
    tab.click("Put back pot {di}")
    expect tab.screen().contains("A ballot has been handed in without pot {di}")
    expect tab.count(css(".pots .badge")) == 1
  })
}

// ## A judge's tasting list

test "a pot that's put back has its old place on a ballot that's in, which stays in" {
  is_nudged = each(false, true)
  play(() => {
    event = started(8)
    event.vote("Ida", "Ann Gus Ed Cy")
    (judge, ed) = (event.open_as(event.cook("Ida")), event.pot("Ed"))
    event.host.send(event.scratching("Gus"))
    wait(2s)
    if is_nudged {
      for way in ["up", "down"] { judge.click("Move pot {ed} {way}") }
    }

    expect ballot_on(judge) == event.pots("Ann Ed Cy") and judge.is_visible(is_in)
    event.host.send(event.putting_back("Gus"))
    wait(2s)
    expect ballot_on(judge) == event.pots("Ann Gus Ed Cy") and judge.is_visible(is_in)
    expect not judge.screen().contains("was scratched")
  })
}

test "a pot that's put back has its old place and its note on an unfinished ballot" {
  meanwhile = each("nothing", "place", "rearrange")
  play(() => {
    event = started(8, host_cooks: true)
    [hal, bo, di, flo] = event.pots("Hal Bo Di Flo") else never
    phone = event.open_as(event.cook("Ann"))
    for number in [bo, hal, di] { phone.click("Place pot {number}") }
    phone.type("Your notes on pot {hal}", "Smoky")

    event.scratch("Hal")
    wait(2s)
    expect ballot_on(phone) == [bo, di]
    if meanwhile == "place" { phone.click("Place pot {flo}") }
    if meanwhile == "rearrange" { phone.click("Move pot {di} up") }
    event.put_back("Hal")
    wait(2s)

    (order, left): (List<Int>, List<Int>) = match meanwhile {
      "nothing" => ([bo, hal, di], [flo])
      "place" => ([bo, hal, di, flo], [])
      else => ([di, bo], [hal, flo].sorted())
    }

    expect ballot_on(phone) == order and phone.value("Your notes on pot {hal}") == "Smoky"
    expect phone.texts(css(".unplaced strong")) == left.map(number => Text("Pot {number}"))
    expect not phone.screen().contains("was scratched")
  })
}

test "a ballot that crosses a put-back is refused, and its order is kept" {
  play(() => {
    event = started(6)
    event.scratch("Di")
    tab = event.open_as(event.cook("Ann"))
    for number in event.pots("Flo Bo") { tab.click("Place pot {number}") }
    tab.set_network(:late_request(5s))
    tab.click("Hand in my ballot")
    tab.set_network(:ok)
    event.put_back("Di")
    wait(7s)
    expect tab.screen().contains("Place every pot on your tasting list exactly once.")
    tab.click("Place pot {event.pot("Di")}")
    tab.click("Hand in my ballot")
    expect event.sheet_of("Ann").list?.ballot == event.pots("Flo Bo Di")
  })
}
