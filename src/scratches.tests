// With eight cooks, Ann, Cy, Ed and Gus are at Table A, and Bo, Di, Flo and Ida at Table B.
import tasks
import server/scenarios { stored_rows }
import ./account { joined }
import ./fair { Fair, started }
import ./main { play }
import ./older_data { change_as }
import ./rounds

with scenarios

const not_yours = "You can only scratch your own pot."
const moved_on = "The cookoff has moved on, so the pot wasn't scratched."

fn finalists(event: Fair) -> List<Int> { event.progress().groups[0].pots.map(pot => pot.number) }

test "ballots that are in are closed up, later ones leave the pot out, and the judges stay" {
  play(() => {
    event = fair.with_scratches()
    expect event.turnouts() == [(4, 4), (2, 4)]
    expect event.vote("Ed", "Bo Flo Di Ida") fails e
      and e.message.starts_with("Pot {event.pot("Ida")} was scratched.")
    expect event.vote("Ed", "Bo Flo") fails e
      and e.message == "Place every pot on your tasting list exactly once."

    event.open_final_after_scratches()
    expect finalists(event) == event.pots("Cy Ed Bo Di").sorted()
    expect fair.names.filter(name => event.sheet_of(name).list is not none)
      == ["Ann", "Flo", "Gus", "Ida"]
  })
}

test "in the final only a finalist is scratched, and nobody takes their place or judges for it" {
  play(() => {
    event = fair.with_scratches()
    event.open_final_after_scratches()
    for name in ["Ann", "Gus"] {
      for person in [event.cook(name), event.host] {
        expect person.send(event.scratching(name)) fails e
          and e.message == "Pot {event.pot(name)} isn't being ranked now, so it can't be scratched."
      }
    }

    event.scratch_a_finalist()
    expect event.turnouts() == [(3, 4)] and event.sheet_of("Ed").list is none
    expect event.sheet_of("Ida").list?.samples.map(it => it.number)
      == event.pots("Cy Bo Di").sorted()
    expect event.cook("Ed").send(event.ballot(:final, "Cy Bo Di")) fails e
      and e.message == "You can't rank a group that has your own dish in it."

    // The final has Bo, Di and Cy, Table A has Ed, Cy and Ann, and Table B has Bo, Di and Flo.
    in_final = event.phase()
    event.close(:final)
    figures = fair.saved_figures()
    expect figures.map(it => it.0) == [5, 6, 7, 7, 8, 9, 6, 9, 9]
    expect figures.map(it => it.1) == [2, 0, 1, 1, 2, 1, 3, 1, 0]
    for number in 1..=8 {
      for round in [in_final, event.phase()] {
        expect event.host.send(Server.scratches.add(event.id, round, number)) fails e
          and e.kind is :invalid
      }
    }
  })
}

test "a scratch or a put-back is refused for its round, then its owner, and then its group" {
  is_put_back = each(false, true)
  play(() => {
    event = started(6)
    first_round = event.phase()
    event.all_vote()
    event.close(:first_round)
    (final, eds) = (event.phase(), event.pot("Ed"))  // Ed is out.
    [late, in_time] = [first_round, final].map(round => {
      if is_put_back {
        Server.scratches.put_back(event.id, round, eds)
      } else {
        Server.scratches.add(event.id, round, eds)
      }
    }) else never

    (to_do, done) = if is_put_back { ("put back", "put back") } else { ("scratch", "scratched") }
    expect event.cook("Ann").send(late) fails e
      and e.message == "The cookoff has moved on, so the pot wasn't {done}."
    expect event.cook("Ann").send(in_time) fails e
      and e.message == "You can only {to_do} your own pot."
    expect event.cook("Ed").send(in_time) fails e
      and e.message == "Pot {eds} isn't being ranked now, so it can't be {done}."
  })
}

test "of two cooks who scratch at once, one is refused if their table would keep just one pot" {
  play(() => {
    event = started(6)
    names = ["Ann", "Cy"]
    requests = names.map(name => event.scratching(name))
    replies =
      simulate(only: [], () => tasks.map_index(2, i => event.cook(names[i]).post_call(requests[i])))
    expect replies.count(reply => reply.status() == 200) == 1
    (first, second) = if replies[0].status() == 200 { (0, 1) } else { (1, 0) }
    expect replies[second].contains("Table A has to keep 2 pots")
    expect event.sheet_of("Bo").list?.samples.map(it => it.number)
      == event.pots("{names[second]} Ed").sorted()
    expect event.sheet_of(names[first]).list is not none
  })
}

test "scratching a pot again changes nothing, not even who scratched it" {
  is_by_host = each(false, true)
  play(() => {
    event = started(6)
    (if is_by_host { event.host } else { event.cook("Ann") }).send(event.scratching("Ann"))
    saved = stored_rows("cookoffs")
    for person in [event.cook("Ann"), event.host] { person.send(event.scratching("Ann")) }
    expect event.cook("Cy").send(event.scratching("Ann")) fails e and e.message == not_yours
    expect stored_rows("cookoffs") == saved
  })
}

test "a table of two pots still needs two ballots, and a final keeps two pots" {
  play(() => {
    event = started(6)
    event.scratch("Ann")
    event.some_vote(:table_b, 2)
    event.some_vote(:table_a, 1)
    expect event.close(:first_round) fails e and e.message.starts_with("Table A needs at least 2")
    event.all_vote()
    event.close(:first_round)
    expect finalists(event) == event.pots("Cy Ed Bo Di").sorted() and event.turnouts() == [(0, 2)]

    for name in ["Cy", "Ed"] { event.scratch(name) }
    expect event.scratch("Bo") fails e
      and e.message == "The final has to keep 2 pots, so pot {event.pot("Bo")} can't be scratched."
  })
}

test "a host who cooks scratches only their own pot, and is still a host who cooks" {
  play(() => {
    event = started(8, host_cooks: true)
    (id, round) = (event.id, event.phase())
    own = event.pot("Hal")
    for number in 0..=9 {
      scratch = Server.scratches.add(id, round, number)
      expect joined("Mal{number}").send(scratch) fails e and e.kind is :not_found
      if number != own {
        expect event.host.send(scratch) fails e and e.message == not_yours
      }
    }

    expect event.cook("Ann").send(event.scratching("Hal")) fails e and e.message == not_yours
    event.scratch("Hal")
    groups = event.progress().groups
    expect groups.all(it => it.pots.all(pot => pot.cook is none))
    expect event.sheet_of("Hal").list?.group == :table_a

    for group in [Group.table_a, Group.table_b] { event.some_vote(group, 2) }
    expect event.close(:first_round) fails e
      and e.message.starts_with("Table A needs 1 more ballot. Table B needs 1 more ballot.")
    for group in [Group.table_a, Group.table_b] { event.some_vote(group, 3) }
    event.close(:first_round)
  })
}

test "reopening clears the scratches, and one from an earlier draw or round is refused" {
  play(() => {
    event = started(6)
    first_draw = event.phase()
    event.scratch("Ann")
    event.reopen()
    expect event.host.send(Server.scratches.add(event.id, event.phase(), 1)) fails e
      and e.kind is :invalid
    event.start()
    expect event.sheet_of("Bo").list?.samples.map(it => it.number)
      == event.pots("Ann Cy Ed").sorted()
    expect event.host.send(Server.scratches.add(event.id, first_draw, 1)) fails e
      and e.message == moved_on

    late = event.scratching("Ann")
    event.all_vote()
    event.close(:first_round)
    expect finalists(event).has(event.pot("Ann"))
    for person in [event.cook("Ann"), event.host] {
      expect person.send(late) fails e and e.message == moved_on
    }
  })
}

test "a scratch that's sent as the round closes is left out of the count, or else refused" {
  play(() => {
    event = started(6)
    event.all_vote()
    requests = [
      (event.cook("Ann"), event.scratching("Ann")),
      (event.host, Server.rounds.close(event.id, event.phase())),
    ]

    replies =
      simulate(only: [], () => tasks.map_index(2, i => requests[i].0.post_call(requests[i].1)))
    expect replies[0].status() == 200 or replies[0].contains(moved_on)
    cooks = if replies[0].status() == 200 { "Cy Ed Bo Di" } else { "Ann Cy Bo Di" }
    expect event.sheet_of("Flo").list?.samples.map(it => it.number) == event.pots(cooks).sorted()
  })
}

test "a final that an earlier release saved can be scratched from" {
  var db = older_data.saved()
  current = db.cookoffs.get("hurried")?.contest else never
  pot = current.pots_in(:final)[0]
  change_as(
    edit db,
    pot.cook_id,
    (cook, it, _) => add(cook, edit it, "hurried", current.phase(), pot.number),
  )
  expect db.cookoffs.get("hurried")?.contest.scratched_from(:final) == [pot.number]
}
