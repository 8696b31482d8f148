// What a judge's screen says while their ballot is on its way, whatever they do meanwhile.
import test_server
import test_tabs { BrowserTab, css }
import server/scenarios { wait }
import ./ballot_paper { ballot_on, is_in, wont_count }
import ./fair
import ./main { play }

with scenarios, test_tabs

test "a ballot whose reply is lost still counts, until another device replaces it" {
  play(() => {
    event = fair.started(6)
    tab = event.open_as(event.cook("Ann"))
    for number in event.pots("Flo Bo Di") { tab.click("Place pot {number}") }
    tab.set_network(:lost_reply(1))
    tab.click("Hand in my ballot")
    wait(20s)
    expect event.sheet_of("Ann").list?.ballot == event.pots("Flo Bo Di")

    event.vote("Ann", "Di Flo Bo")
    wait(2s)
    expect ballot_on(tab) == event.pots("Di Flo Bo") and tab.count(css(".standing.success")) == 1
  })
}

test "a correction that's made while a ballot is on its way stays on the screen" {
  meanwhile = each("move back", "undo", "nothing")
  play(() => {
    event = fair.started(8)
    event.vote("Ann", "Bo Di Flo Ida")
    tab = event.open_as(event.cook("Ann"))
    (first, second) = (event.pots("Bo Di Flo Ida"), event.pots("Di Bo Flo Ida"))
    tab.click("Move pot {first[1]} up")
    tab.set_network(:late_request(3s))
    tab.click("Hand in my ballot")
    if meanwhile == "nothing" {
      wait(10s)
      expect ballot_on(tab) == second and tab.is_visible(is_in)
      return
    }

    tab.click(if meanwhile == "undo" { "Undo my changes" } else { "Move pot {first[1]} down" })
    expect ballot_on(tab) == first and tab.is_visible(wont_count)
    expect event.sheet_of("Ann").list?.ballot == first
    wait(10s)
    expect ballot_on(tab) == first and tab.is_visible(wont_count)
    expect event.sheet_of("Ann").list?.ballot == second

    tab.click("Hand in my ballot")
    expect event.sheet_of("Ann").list?.ballot == first and tab.is_visible(is_in)
  })
}

type Trouble = late_request | lost_request | late_reply | lost_reply
type Step = swap_top | swap_bottom | undo | look_away

fn start_trouble(tab: BrowserTab, trouble: Trouble) {
  match trouble {
    :late_request => tab.set_network(:late_request(3s))
    :lost_request => tab.set_network(:lost_request(2))
    :late_reply => tab.set_network(:late_reply(3s))
    :lost_reply => tab.set_network(:lost_reply(2))
  }
}

// Hal hosts too, so he can leave his ballot for his other tab, and have it drawn afresh.
test "a judge's screen keeps their last order, and says that it's in only if it's the one sent" {
  set_time_limit(5m)
  (trouble, steps) = (each(Trouble.all), [each(Step.all), each(Step.all)])
  play(() => {
    event = fair.started(6, host_cooks: true)
    event.all_vote()
    tab = event.open_as(event.host)
    tab.click(css("[role=tab]:last-of-type"))
    was_in = ballot_on(tab)
    tab.click("Move pot {was_in[1]} up")
    sent = ballot_on(tab)
    start_trouble(tab, trouble)
    tab.click("Hand in my ballot")

    var wanted = copy sent
    for step in steps {
      match step {
        :swap_top | :swap_bottom => {
          place = if step == :swap_top { 1 } else { 2 }
          tab.click("Move pot {wanted[place]} up")
          wanted.swap(place, place - 1)
        }
        :undo => if wanted != was_in {
          tab.click("Undo my changes")
          wanted = copy was_in
        }
        :look_away => for job in ["first", "last"] { tab.click(css("[role=tab]:{job}-of-type")) }
      }

      expect ballot_on(tab) == wanted and (wanted == sent or not tab.is_visible(is_in))
    }

    for _ in 0..10 {
      wait(1s)
      expect ballot_on(tab) == wanted and (wanted == sent or not tab.is_visible(is_in))
    }

    expect event.sheet_of("Hal").list?.ballot == sent
    expect tab.is_visible(if wanted == sent { is_in } else { wont_count })
  })
}

test "an order that's taken back and never arrives leaves the ballot that's in as it was" {
  play(() => {
    event = fair.started(8)
    event.vote("Ann", "Bo Di Flo Ida")
    event.scratch("Flo")
    tab = event.open_as(event.cook("Ann"))
    tab.click("Move pot {event.pot("Di")} up")
    tab.set_network(:offline)
    tab.click("Hand in my ballot")
    tab.click("Undo my changes")
    expect tab.is_visible(wont_count)
    wait(1m)
    tab.set_network(:ok)
    event.put_back("Flo")
    wait(1m)
    expect ballot_on(tab) == event.pots("Bo Di Flo Ida") and tab.is_visible(is_in)
  })
}

test "an order that's taken back stays on the screen, if the page never learns that it arrived" {
  play(() => {
    event = fair.started(6)
    event.vote("Ann", "Bo Di Flo")
    tab = event.open_as(event.cook("Ann"))
    tab.click("Move pot {event.pot("Di")} up")
    tab.set_network(:lost_reply(test_server.every_time))
    tab.click("Hand in my ballot")
    tab.click("Undo my changes")
    wait(2m)
    tab.set_network(:ok)
    wait(1m)
    expect event.sheet_of("Ann").list?.ballot == event.pots("Di Bo Flo")
    expect ballot_on(tab) == event.pots("Bo Di Flo") and tab.is_visible(wont_count)
  })
}

test "a correction outlasts two ballots that are on their way at once" {
  play(() => {
    event = fair.started(6, host_cooks: true)
    event.all_vote()
    tab = event.open_as(event.host)
    tab.click(css("[role=tab]:last-of-type"))
    [top, second, third] = ballot_on(tab) else never
    tab.set_network(:late_request(3s))
    for number in [second, top] {
      tab.click("Move pot {number} up")
      tab.click("Hand in my ballot")
      for job in ["first", "last"] { tab.click(css("[role=tab]:{job}-of-type")) }
    }

    tab.click("Move pot {second} up")
    wait(10s)
    expect event.sheet_of("Hal").list?.ballot == some([top, second, third])
    expect ballot_on(tab) == [second, top, third] and tab.is_visible(wont_count)
  })
}
