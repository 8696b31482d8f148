import calls
import test_tabs { BrowserTab, css }
import server/scenarios { kill, start, wait }
import ../share/details { Details }
import ../share/dish { Dish }
import ../share/terms { Stage }
import ./account { joined }
import ./cookoffs
import ./entries
import ./fair { Fair, in_final }
import ./main { play }

with scenarios

// Bo has 6 with two first places, and Gus 6 with one. Cy and Flo each have 9, with none.
fn vote_in_final(event: Fair) {
  event.vote("Ann", "Bo Gus Cy Flo")
  event.vote("Ed", "Bo Flo Gus Cy")
  event.vote("Di", "Gus Cy Flo Bo")
}

fn column(tab: BrowserTab, group: Group, class: Str) -> Text {
  tab.texts(css(".group-{group.name} tbody .{class}")).join(", ")
}

test "the host reveals the results, and every place matches the ballots" with test_tabs {
  play(() => {
    event = in_final()
    vote_in_final(event)
    (host, tab) = (event.open_as(event.host), event.open_as(event.cook("Ann")))
    expect not tab.screen().contains("Bo's Red")
    host.click("Reveal the results")
    host.click("Count them")
    wait(2s)

    tied = if event.pots("Cy") < event.pots("Flo") { ["Cy", "Flo"] } else { ["Flo", "Cy"] }
    expect tab.texts(css("h2")) == ["Bo wins with Bo's Red"]
    expect tab.texts(css(".podium strong")).join(" ") == "Bo Gus {tied[0]}"
    expect tab.texts(css(".podium small")) == tab.texts(css(".group-final .entrant .sr-only"))[..3]
    expect tab.texts(css("h3")) == ["The final 3 ballots", "Table A 3 ballots", "Table B 4 ballots"]
    expect column(tab, :final, "place") == "1st, 2nd, 3rd, 4th"
    expect column(tab, :final, "cook") == "Bo, Gus, {tied.join(", ")}"

    expect column(tab, :table_a, "cook") == "Cy, Gus, Ann, Ed"
    expect column(tab, :table_a, "badge") == "Finalist, Finalist, You"
    expect column(tab, :table_b, "dish") == "Flo's Red, Bo's Red, Di's Red"
    expect column(tab, :table_b, "sr-only")
      == event.pots("Flo Bo Di").map(number => Text("Pot {number}")).join(", ")

    figures = fair.saved_figures()
    expect figures.map(it => it.0) == [6, 6, 9, 9, 5, 7, 7, 11, 6, 8, 10]
    expect figures.map(it => it.1) == [2, 1, 0, 0, 2, 1, 0, 0, 3, 1, 0]
  })
}

test "there are no results until the final is counted, and never any for a stranger" {
  play(() => {
    event = in_final()
    vote_in_final(event)
    asking = Server.results.get(event.id)
    expect event.host.send(asking) is none and event.cook("Ann").send(asking) is none
    event.close(:final)
    expect joined("Mal").send(asking) fails e and e.kind is :not_found
  })
}

test "a restart in the middle of the final loses nothing" {
  play(() => {
    event = in_final()
    vote_in_final(event)
    kill()
    start([])
    event.close(:final)
    sent = event.host.send(Server.results.get(event.id)) else never
    expect [sent.final, sent.a, sent.b].map(it => it.placings[0].cook) == ["Bo", "Cy", "Flo"]
  })
}

test "a cookoff that's over can't be changed or canceled" {
  play(() => {
    event = in_final()
    vote_in_final(event)
    event.close(:final)
    (id, over) = (event.id, "This cookoff is over, so it stays as it is.")
    renamed = calls.Edit.of(Details { title: "County Fair" }, Details { title: "State Fair" })
    redone = calls.Edit.of(Dish { name: "Ann's Red" }, Dish { name: "Robbed" })
    expect event.host.send(Server.cookoffs.cancel(id, calls.Seen.of(event.phase()))) fails e
      and e.message == over
    expect event.host.send(Server.cookoffs.change_details(id, renamed)) fails e
      and e.message == over
    expect event.cook("Ann").send(Server.entries.change_dish(id, redone)) fails e
      and e.message == over
    expect event.close(:final) fails e and e.message == "That round isn't open."
    expect event.close(:results) fails e and e.message == "That round isn't open."
  })
}

test "scratched pots come last, with no place, under the group that they were scratched from"
    with test_tabs {
  play(() => {
    event = fair.with_scratches()
    event.open_final_after_scratches()
    event.scratch_a_finalist()
    event.close(:final)
    tab = event.open_as(event.host)
    expect tab.texts(css("h3")) == ["The final 3 ballots", "Table A 4 ballots", "Table B 4 ballots"]
    expect tab.texts(css(".podium strong")) == ["Bo", "Di", "Cy"]
    for group in Group.all { expect column(tab, group, "place") == "1st, 2nd, 3rd, " }
    expect column(tab, :final, "cook") == "Bo, Di, Cy, Ed"
    expect column(tab, :final, "badge") == "Scratched by its cook"
    expect column(tab, :table_a, "cook") == "Ed, Cy, Ann, Gus"
    expect column(tab, :table_a, "badge") == "Finalist, Finalist, Scratched by its cook"
    expect column(tab, :table_b, "dish") == "Bo's Red, Di's Red, Flo's Red, Ida's Red"
    expect column(tab, :table_b, "badge") == "Finalist, Finalist, Scratched by the host"
  })
}

test "a final of two has a podium of two, and its scratched pots go by number" with test_tabs {
  play(() => {
    event = fair.started(6)
    event.all_vote()
    event.close(:first_round)
    event.all_vote()
    out = ["Ann", "Bo"].sorted_by(name => event.pots(name))
    for name in out.reversed() { event.scratch(name) }
    event.close(:final)
    tab = event.open_as(event.cook("Ed"))
    expect tab.texts(css(".podium strong")) == ["Cy", "Di"]
    expect column(tab, :final, "cook") == "Cy, Di, {out.join(", ")}"
    expect column(tab, :final, "place") == "1st, 2nd, , "
  })
}

test "a host's own pot is listed as scratched by its cook" with test_tabs {
  play(() => {
    event = fair.started(6, host_cooks: true)
    event.scratch("Hal")
    for round in [Stage.first_round, Stage.final] {
      event.all_vote()
      event.close(round)
    }

    tab = event.open_as(event.cook("Ann"))
    expect column(tab, :table_b, "cook") == "Bo, Di, Hal"
    expect column(tab, :table_b, "badge") == "Finalist, Finalist, Scratched by its cook"
  })
}
