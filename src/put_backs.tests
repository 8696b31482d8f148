// With eight cooks, Ann, Cy, Ed and Gus are at Table A, and Bo, Di, Flo and Ida at Table B.
import tasks
import server/scenarios { stored_rows }
import ../share/terms { Scratcher, Stage }
import ./account { joined }
import ./fair { Fair, started }
import ./main { play }
import ./results { Standings }
import ./rounds
import ./scratches

with scenarios

const not_yours = "You can only put back your own pot."
const moved_on = "The cookoff has moved on, so the pot wasn't put back."

fn outcome(event: Fair) -> results.Results {
  event.host.send(Server.results.get(event.id)) else panic("the final hasn't been counted")
}

fn placed(standings: Standings) -> Text { standings.placings.map(it => it.cook).join(" ") }

fn struck(standings: Standings) -> List<(Text, Scratcher?)> {
  standings.scratched.map(it => (it.cook, it.scratched_by))
}

fn undo_the_hosts_slip_at_table_a(event: Fair) {
  for judge in ["Bo", "Di"] { event.vote(judge, "Cy Ed Ann Gus") }
  event.vote("Flo", "Ed Ann Gus Cy")
  event.vote("Ida", "Ann Gus Ed Cy")
  event.host.send(event.scratching("Gus"))
  expect event.put_back("Gus") fails e
    and e.message == "The host scratched pot {event.pot("Gus")}, so only they can put it back."

  event.host.send(event.putting_back("Gus"))
  list = event.sheet_of("Ida").list else never
  expect event.turnouts() == [(4, 4), (0, 4)] and list.scratched.is_empty()
  expect list.ballot == event.pots("Ann Gus Ed Cy")
}

fn undo_one_of_two_scratches_at_table_b(event: Fair) {
  event.vote("Ann", "Bo Flo Ida Di")
  event.vote("Cy", "Ida Di Flo Bo")
  event.scratch("Flo")
  event.host.send(event.scratching("Ida"))
  expect event.scratch("Di") fails e and e.message.starts_with("Table B has to keep 2 pots")

  flos = event.putting_back("Flo")
  expect event.host.send(flos) fails e
    and e.message == "Its cook scratched pot {event.pot("Flo")}, so only they can put it back."
  expect event.cook("Bo").send(flos) fails e and e.message == not_yours
  expect joined("Mal").send(flos) fails e and e.kind is :not_found

  event.host.send(event.putting_back("Ida"))
  saved = stored_rows("cookoffs")
  event.host.send(event.putting_back("Ida"))
  expect stored_rows("cookoffs") == saved
}

fn undo_a_scratch_in_the_final(event: Fair) {
  expect event.put_back("Flo") fails e
    and e.message == "Pot {event.pot("Flo")} isn't being ranked now, so it can't be put back."
  event.vote("Cy", "Ed Ann Bo Ida")
  event.vote("Di", "Ed Bo Ida Ann")
  event.vote("Flo", "Bo Ed Ann Ida")
  event.scratch("Ed")
  event.put_back("Ed")
}

test "pots that are put back are counted from their old places, and other scratches stand" {
  play(() => {
    event = started(8)
    undo_the_hosts_slip_at_table_a(event)
    undo_one_of_two_scratches_at_table_b(event)
    event.close(:first_round)
    undo_a_scratch_in_the_final(event)
    in_final = event.phase()
    event.close(:final)

    sent = outcome(event)
    expect [sent.final, sent.a, sent.b].map(placed)
      == ["Ed Bo Ann Ida", "Ed Ann Cy Gus", "Ida Bo Di"]
    expect fair.saved_figures().map(it => it.0) == [4, 6, 9, 11, 8, 9, 10, 13, 3, 4, 5]
    expect struck(sent.final).is_empty() and struck(sent.a).is_empty()
    expect struck(sent.b) == [("Flo", :cook)]

    for name in fair.names {
      for round in [in_final, event.phase()] {
        late = Server.scratches.put_back(event.id, round, event.pot(name))
        for person in [event.cook(name), event.host] {
          expect person.send(late) fails e and e.kind is :invalid
        }
      }
    }
  })
}

test "a pot that's put back can be ranked and scratched again, by someone else" {
  play(() => {
    event = started(8)
    event.scratch("Ida")
    event.put_back("Ida")
    event.vote("Ann", "Bo Flo Ida Di")
    event.host.send(event.scratching("Ida"))
    expect event.put_back("Ida") fails e and e.kind is :forbidden
    for round in [Stage.first_round, Stage.final] {
      event.all_vote()
      event.close(round)
    }

    expect struck(outcome(event).b) == [("Ida", :host)]
  })
}

test "putting back a pot that isn't scratched changes nothing, and tells other cooks nothing" {
  play(() => {
    event = started(6)
    event.scratch("Bo")
    saved = stored_rows("cookoffs")
    for person in [event.cook("Ann"), event.host] { person.send(event.putting_back("Ann")) }
    for name in ["Ann", "Bo"] {
      expect event.cook("Cy").send(event.putting_back(name)) fails e and e.message == not_yours
    }

    expect event.host.send(Server.scratches.put_back(event.id, event.phase(), 7)) fails e
      and e.kind is :invalid
    expect stored_rows("cookoffs") == saved
  })
}

test "a pot stays out once a ballot is handed in without it, and that ballot counts" {
  late_judge = each("Ann", "Cy")  // Ann's ballot replaces one that had every pot.
  play(() => {
    event = started(8)
    event.vote("Ann", "Ida Flo Di Bo")
    event.vote("Ed", "Ida Flo Di Bo")
    for name in ["Ida", "Gus"] { event.scratch(name) }
    event.vote(late_judge, "Flo Di Bo")
    event.scratch("Flo")
    expect event.put_back("Ida") fails e
      and e.message
        == "A ballot has been handed in without pot {event.pot("Ida")}, so it can't be put back."

    // That ballot has Flo's pot, and isn't for Gus's table.
    for name in ["Flo", "Gus"] { event.put_back(name) }
    event.some_vote(:table_a, 2)
    event.close(:first_round)
    event.all_vote()
    event.close(:final)
    sent = outcome(event)
    expect placed(sent.b) == "Flo Di Bo" and struck(sent.b) == [("Ida", :cook)]
    expect sent.b.ballot_count == if late_judge == "Ann" { 2 } else { 3 }
  })
}

test "only whoever scratched a pot is told that a ballot has been handed in without it" {
  play(() => {
    event = started(8)
    ida = event.pot("Ida")
    event.host.send(event.scratching("Ida"))
    event.vote("Ann", "Bo Di Flo")
    expect event.put_back("Ida") fails e
      and e.message == "The host scratched pot {ida}, so only they can put it back."
    expect event.host.send(event.putting_back("Ida")) fails e
      and e.message == "A ballot has been handed in without pot {ida}, so it can't be put back."
  })
}

test "of a put-back and a ballot without that pot, sent at once, just one is accepted" {
  play(() => {
    event = started(6)
    event.scratch("Di")
    requests = [("Di", event.putting_back("Di")), ("Ann", event.ballot(:table_b, "Flo Bo"))]
    replies = simulate(
      only: [],
      () => tasks.map_index(2, i => event.cook(requests[i].0).post_call(requests[i].1)),
    )

    list = event.sheet_of("Ann").list else never
    if replies[0].status() == 200 {
      expect replies[1].contains("Place every pot on your tasting list exactly once.")
      expect list.scratched.is_empty() and list.ballot is none
    } else {
      expect replies[0].contains("A ballot has been handed in without pot")
      expect list.scratched == event.pots("Di") and list.ballot == event.pots("Flo Bo")
    }
  })
}

test "a put-back from an earlier draw is refused, though the same number is scratched" {
  play(() => {
    event = started(6)
    event.host.send(Server.scratches.add(event.id, event.phase(), 1))
    late = Server.scratches.put_back(event.id, event.phase(), 1)
    event.reopen()
    event.start()
    event.host.send(Server.scratches.add(event.id, event.phase(), 1))
    saved = stored_rows("cookoffs")
    expect event.host.send(late) fails e and e.message == moved_on
    expect stored_rows("cookoffs") == saved
  })
}

test "a put-back that's sent as the round closes is counted, or else refused" {
  play(() => {
    event = started(6)
    event.all_vote()
    event.scratch("Ann")
    requests = [
      (event.cook("Ann"), event.putting_back("Ann")),
      (event.host, Server.rounds.close(event.id, event.phase())),
    ]

    replies =
      simulate(only: [], () => tasks.map_index(2, i => requests[i].0.post_call(requests[i].1)))
    expect replies[0].status() == 200 or replies[0].contains(moved_on)
    cooks = if replies[0].status() == 200 { "Ann Cy Bo Di" } else { "Cy Ed Bo Di" }
    expect event.sheet_of("Flo").list?.samples.map(it => it.number) == event.pots(cooks).sorted()
  })
}
