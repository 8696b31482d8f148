import calls
import test_tabs { BrowserTab, css }
import server/scenarios { kill, start, wait }
import ../share/details { Details }
import ../share/dish { Dish }
import ../share/terms { Stage }
import ./account { joined }
import ./cookoffs
import ./entries
import ./fair { Fair, in_final }
import ./main { play }

with scenarios

// Bo has 6 with two first places, and Gus 6 with one. Cy and Flo each have 9, with none.
fn vote_in_final(event: Fair) {
  event.vote("Ann", "Bo Gus Cy Flo")
  event.vote("Ed", "Bo Flo Gus Cy")
  event.vote("Di", "Gus Cy Flo Bo")
}

fn column(tab: BrowserTab, group: Group, class: Str) -> Text {
  tab.texts(css(".group-{group.name} tbody .{class}")).join(", ")
}

test "the host reveals the results, and every figure matches the ballots" with test_tabs {
  play(() => {
    event = in_final()
    vote_in_final(event)
    (host, tab) = (event.open_as(event.host), event.open_as(event.cook("Ann")))
    expect not tab.screen().contains("Bo's Red")
    host.click("Reveal the results")
    host.click("Count them")
    wait(2s)

    tied = if event.pots("Cy") < event.pots("Flo") { ["Cy", "Flo"] } else { ["Flo", "Cy"] }
    expect tab.texts(css("h2")) == ["Bo wins with Bo's Red"]
    expect tab.texts(css(".podium strong")).join(" ") == "Bo Gus {tied[0]}"
    expect tab.texts(css(".podium small")) == tab.texts(css(".group-final .entrant .sr-only"))[..3]
    expect tab.texts(css("h3")) == ["The final 3 ballots", "Table A 3 ballots", "Table B 4 ballots"]
    expect column(tab, :final, "place") == "1st, 2nd, 3rd, 4th"
    expect column(tab, :final, "cook") == "Bo, Gus, {tied.join(", ")}"
    expect column(tab, :final, "total") == "6, 6, 9, 9"
    expect column(tab, :final, "firsts") == "2, 1, 0, 0"
    expect column(tab, :final, "tie")
      == "Won the tie on first places, Won the tie on its lower number"

    expect column(tab, :table_a, "cook") == "Cy, Gus, Ann, Ed"
    expect column(tab, :table_a, "total") == "5, 7, 7, 11"
    expect column(tab, :table_a, "badge") == "Finalist, Finalist, You"
    expect column(tab, :table_b, "dish") == "Flo's Red, Bo's Red, Di's Red"
    expect column(tab, :table_b, "total") == "6, 8, 10"
    expect column(tab, :table_b, "sr-only")
      == event.pots("Flo Bo Di").map(number => Text("Pot {number}")).join(", ")
  })
}

test "a group with two ballots gives its order, and no figures" with test_tabs {
  play(() => {
    event = in_final()
    event.vote("Ann", "Bo Gus Cy Flo")
    event.vote("Ed", "Gus Cy Flo Bo")
    event.close(:final)
    sent = event.cook("Ann").send(Server.results.get(event.id)) else never
    expect sent.final.placings.all(
      it => it.total is none and it.firsts is none and it.tie_break is none
    )

    tab = event.open_as(event.cook("Ann"))
    expect column(tab, :final, "cook") == "Gus, Bo, Cy, Flo" and column(tab, :final, "total") == ""
    expect column(tab, :table_a, "total") == "5, 7, 7, 11"
  })
}

test "each group's own ballots decide whether anyone is sent its figures" {
  short = each(Group.table_a, Group.table_b, Group.final)
  play(() => {
    event = fair.started(7)
    for (group, judges, ranking) in [
      (Group.table_a, ["Bo", "Di", "Flo"], "Cy Gus Ann Ed"),
      (Group.table_b, ["Ann", "Cy", "Ed"], "Flo Bo Di"),
      (Group.final, ["Ann", "Di", "Ed"], "Bo Gus Cy Flo"),
    ] {
      if group == :final { event.close(:first_round) }
      for judge in judges[..if group == short { 2 } else { 3 }] { event.vote(judge, ranking) }
    }

    event.close(:final)
    for person in [event.host, event.cook("Ann"), event.cook("Bo")] {
      sent = person.send(Server.results.get(event.id)) else never
      for shown in [sent.a, sent.b, sent.final] {
        if shown.group == short {
          expect shown.placings.all(it => it.total is none and it.firsts is none)
        } else {
          expect shown.placings[0].total == 3 and shown.placings[0].firsts == 3
        }
      }
    }
  })
}

test "there are no results until the final is counted, and never any for a stranger" {
  play(() => {
    event = in_final()
    vote_in_final(event)
    asking = Server.results.get(event.id)
    expect event.host.send(asking) is none and event.cook("Ann").send(asking) is none
    event.close(:final)
    expect joined("Mal").send(asking) fails e and e.kind is :not_found
  })
}

test "a restart in the middle of the final loses nothing" {
  play(() => {
    event = in_final()
    vote_in_final(event)
    kill()
    start([])
    event.close(:final)
    sent = event.host.send(Server.results.get(event.id)) else never
    expect [sent.final, sent.a, sent.b].map(it => it.placings[0].cook) == ["Bo", "Cy", "Flo"]
  })
}

test "a cookoff that's over can't be changed or canceled" {
  play(() => {
    event = in_final()
    vote_in_final(event)
    event.close(:final)
    (id, over) = (event.id, "This cookoff is over, so it stays as it is.")
    renamed = calls.Edit.of(Details { title: "County Fair" }, Details { title: "State Fair" })
    redone = calls.Edit.of(Dish { name: "Ann's Red" }, Dish { name: "Robbed" })
    expect event.host.send(Server.cookoffs.cancel(id, calls.Seen.of(Stage.results))) fails e
      and e.message == over
    expect event.host.send(Server.cookoffs.change_details(id, renamed)) fails e
      and e.message == over
    expect event.cook("Ann").send(Server.entries.change_dish(id, redone)) fails e
      and e.message == over
    expect event.close(:final) fails e and e.message == "That round isn't open."
    expect event.close(:results) fails e and e.message == "That round isn't open."
  })
}
