import tasks
import test_tabs { BrowserTab, css }
import server/scenarios { becomes_true, wait }
import ../share/dish { Dish }
import ./account { joined }
import ./entries
import ./fair { with_cooks }
import ./main { play }
import ./older_data { change_as }
import ./tasting

with scenarios

fn tables_on(tab: BrowserTab) -> (Text, Text) {
  (tab.texts(css(".table-a .name")).join(" "), tab.texts(css(".table-b .name")).join(" "))
}

test "the host moves and removes cooks, and can start once there are two halves" with test_tabs {
  play(() => {
    var event = with_cooks(5)
    tab = event.open_as(event.host)
    expect tables_on(tab) == ("Ann Cy Ed", "Bo Di")
    expect tab.texts(css("h3")) == ["Table A 3 cooks", "Table B 2 cooks"]
    expect tab.is_visible("It takes 6 cooks to start, so you need 1 more.")
    expect tab.is_disabled("Number the pots")

    for name in ["Flo", "Abe"] { event.enter(name) }
    wait(2s)
    tab.click("Remove Bo")
    tab.click("Remove")
    expect tab.is_visible("The tables have 4 and 2 cooks. Even them out to within one.")
    tab.click("Move Cy to Table B")
    expect tables_on(tab) == ("Abe Ann Ed", "Cy Di Flo")

    tab.click("Number the pots")
    tab.click("Start the tasting")
    expect tab.texts(css("[aria-current=step]")) == ["First round"]
  })
}

test "a shuffle evens out the tables" with test_tabs {
  play(() => {
    event = with_cooks(7)
    for seat in event.seats() {
      event.host.send(Server.lineup.move(seat.cook_id, event.id, :b))
    }

    expect event.start() fails e and e.message.starts_with("The tables have 0 and 7 cooks.")
    tab = event.open_as(event.host)
    tab.click("Shuffle tables")
    expect tab.texts(css("h3")) == ["Table A 4 cooks", "Table B 3 cooks"]
  })
}

test "shuffling the same cooks again gives other tables" {
  play(() => {
    event = with_cooks(8)
    var splits = Set<List<Table>>()
    for _ in 0..8 {
      event.host.send(Server.lineup.shuffle(event.id))
      splits.add(event.seats().map(seat => seat.table))
    }

    expect splits.size >= 4
  })
}

// A fair draw misses one of the 36 pairs in a hundred tries less than once in a million.
test "the same lineup can give any cook any pot number" {
  play(() => {
    event = with_cooks(6)
    var pairs = Set<(Text?, Int)>()
    for _ in 0..100 {
      event.start()
      for group in event.progress().groups {
        for pot in group.pots { pairs.add((pot.cook, pot.number)) }
      }

      event.reopen()
    }

    expect pairs.size == 6 * 6
  })
}

test "a start is refused if someone has entered since the host looked" {
  play(() => {
    var event = with_cooks(6)
    starting = event.starting()
    event.enter("Gus")
    expect event.host.send(starting) fails e
      and e.message == "The tables have changed. Check them, and start again."
  })
}

test "if a cook withdraws just as the host starts, exactly one of them succeeds" {
  play(() => {
    event = with_cooks(6)
    starting = event.starting()
    simulate(only: [], () => {
      replies = tasks.map_index(2, i => {
        if i == 0 {
          event.host.post_call(starting)
        } else {
          event.cook("Ann").post_call(Server.entries.withdraw(event.id))
        }
      })

      expect replies.count(reply => reply.status() == 200) == 1
    })
  })
}

test "once the pots have numbers, nobody enters, leaves or moves" {
  play(() => {
    event = with_cooks(6)
    event.start()
    (id, ann_id) = (event.id, event.id_of("Ann"))
    too_late = "The pots have their numbers, so the tables can't change now."
    expect event.cook("Ann").send(Server.entries.withdraw(id)) fails e and e.message == too_late
    expect event.host.send(Server.lineup.move(ann_id, id, :b)) fails e and e.message == too_late
    expect event.host.send(Server.lineup.remove(ann_id, id)) fails e and e.message == too_late
    expect event.host.send(Server.lineup.shuffle(id)) fails e and e.message == too_late
    expect event.start() fails e and e.message == too_late
    expect joined("Gus").send(Server.entries.enter(event.code, Dish { name: "Late" })) fails e
      and e.message == "Entries have closed, since the pots have their numbers."
  })
}

test "a cook can't see the tables, or arrange them" {
  play(() => {
    event = with_cooks(6)
    (ann, id) = (event.cook("Ann"), event.id)
    expect ann.send(Server.lineup.get(id)) fails e and e.kind is :forbidden
    expect ann.send(Server.lineup.move(event.id_of("Ann"), id, :b)) fails e and e.kind is :forbidden
    expect ann.send(Server.lineup.remove(event.id_of("Bo"), id)) fails e and e.kind is :forbidden
    expect ann.send(Server.lineup.shuffle(id)) fails e and e.kind is :forbidden
    expect ann.send(event.starting()) fails e and e.kind is :forbidden
  })
}

test "the host reopens entries for a latecomer, and the tasting starts afresh" with test_tabs {
  play(() => {
    var event = fair.started(6)
    event.all_vote()
    (host, ann) = (event.open_as(event.host), event.open_as(event.cook("Ann")))
    for number in event.pots("Bo Di Flo") { ann.type("Your notes on pot {number}", "Salty") }
    ann.click("Move pot {event.pot("Flo")} up")
    host.click("Reopen entries")
    host.click("Yes, reopen them")
    event.enter("Gus")
    event.start()
    wait(2s)

    expect host.texts(css(".turnout")) == ["Table A 0 of 3 ballots", "Table B 0 of 4 ballots"]
    expect ann.is_visible("3 pots left to place.")
    for number in event.pots("Bo Di Flo") { expect ann.value("Your notes on pot {number}") == "" }
    expect event.cook("Ann").send(event.ballot(:table_b, "Bo Di Flo", draw: 1)) fails e
      and e.message == "The pots have new numbers, so this ballot wasn't counted."
  })
}

test "only the ballots of the last draw are counted" {
  play(() => {
    event = fair.started(6)
    event.all_vote()
    event.reopen()
    event.start()
    for judge in ["Ann", "Cy"] { event.vote(judge, "Flo Di Bo") }
    for judge in ["Bo", "Di"] { event.vote(judge, "Ed Cy Ann") }
    event.close(:first_round)
    list = event.sheet_of("Ann").list else never
    expect list.samples.map(sample => sample.number) == event.pots("Flo Di Ed Cy").sorted()
  })
}

test "only the host reopens entries, and not from an old screen or after a count" {
  play(() => {
    event = fair.started(6)
    (reopening, too_late) =
      (Server.lineup.reopen(event.id, 1), "The cookoff has moved on, so entries weren't reopened.")
    expect event.cook("Ann").send(reopening) fails e and e.kind is :forbidden
    event.host.send(reopening)
    event.start()
    expect event.host.send(reopening) fails e and e.message == too_late
    event.all_vote()
    event.close(:first_round)
    expect event.host.send(Server.lineup.reopen(event.id, 2)) fails e and e.message == too_late
  })
}

// ## A host who cooks, after a reopen

const only_to_even_out = "You have a dish in this and the pots have had numbers, so moving a cook could show you which pot is theirs. You can't shuffle, and can only move a cook from a table that has at least two more than the other."

// Ann, Cy, Ed, Gus and Hal are at Table A. Bo, Di, Flo and Ida are at Table B.
fn reopened_by_a_cook() -> fair.Fair {
  event = fair.started(9, host_cooks: true)
  event.reopen()
  event
}

fn moving(event: fair.Fair, name: Str, table: Table) -> calls.ExportCall<()> {
  Server.lineup.move(event.id_of(name), event.id, table)
}

test "after a reopen, a host who cooks can only even the tables out" {
  play(() => {
    var event = reopened_by_a_cook()
    hal = copy event.host
    for call in [
      moving(event, "Ann", :b),
      moving(event, "Hal", :b),
      moving(event, "Di", :a),
      Server.lineup.shuffle(event.id),
    ] {
      expect hal.send(call) fails e and e.message == only_to_even_out
    }

    event.remove("Bo")
    for call in [moving(event, "Di", :a), Server.lineup.shuffle(event.id)] {
      expect hal.send(call) fails e and e.message == only_to_even_out
    }

    hal.send(moving(event, "Ann", :b))
    hal.send(moving(event, "Ann", :b))  // He's there already, so this moves nobody.
    expect hal.send(moving(event, "Cy", :b)) fails e and e.message == only_to_even_out
    event.start()
    expect event.seats().filter(seat => seat.table == :b).map(seat => seat.name)
      == ["Ann", "Di", "Flo", "Ida"]
  })
}

test "of two moves at once that would each even the tables out, only one is made" {
  play(() => {
    var event = reopened_by_a_cook()
    event.remove("Bo")
    moves = [moving(event, "Ann", :b), moving(event, "Cy", :b)]
    replies = simulate(only: [], () => tasks.map_index(2, i => event.host.post_call(moves[i])))
    expect replies.count(reply => reply.status() == 200) == 1
    expect event.seats().count(seat => seat.table == :b) == 4
  })
}

test "a host moves and shuffles freely before the first numbering, or with no dish" {
  has_dish = each(true, false)
  play(() => {
    event = if has_dish { with_cooks(9, host_cooks: true) } else { reopened_by_a_cook() }
    if not has_dish { event.host.send(Server.entries.withdraw(event.id)) }
    for name in ["Bo", "Di"] { event.host.send(moving(event, name, :a)) }
    expect event.seats().count(seat => seat.table == :b) == 2
    event.host.send(Server.lineup.shuffle(event.id))
    expect event.seats().count(seat => seat.table == :b) == 4
  })
}

test "a cookoff that was saved with a host's late dish goes on, with that dish in it" {
  var db = older_data.saved()
  (id, phase) = ("reopened", Phase { draw: 1, stage: :entries })
  starting = Start { id, phase, seen: Seen.of(seats_of(db, id)), seed: 0 }
  change_as(edit db, "hal", (hal, it, tx) => starting.save(hal, edit it, edit tx))

  list = tasting.sheet(backend.fake_user("hal"), db, id)?.list else never
  ranking = list.samples.map(sample => sample.number)
  expect ranking.size == 3
  change_as(edit db, "hal", (hal, it, _) => tasting.hand_in(hal, edit it, id, 2, :table_b, ranking))
}

test "only a host who cooks is told, before a reopen, that moves will be limited" with test_tabs {
  has_dish = each(true, false)
  play(() => {
    event = fair.started(6, host_cooks: has_dish)
    tab = event.open_as(event.host)
    tab.click("Reopen entries")
    expect tab.screen().contains("The ballots so far won't count")
    expect tab.screen().contains(only_to_even_out) == has_dish
  })
}

test "after a reopen, a host who cooks is offered only the moves that even out" with test_tabs {
  play(() => {
    var event = reopened_by_a_cook()
    tab = event.open_as(event.host)
    moves = css("[aria-label^=Move]")  // A row's button, or the handle that drags it.
    expect tab.is_visible(only_to_even_out) and not tab.is_visible("Shuffle tables")
    expect tables_on(tab) == ("Ann Cy Ed Gus Hal", "Bo Di Flo Ida") and tab.count(moves) == 0

    tab.click("Remove Bo")
    tab.click("Remove")
    expect tab.count(moves) == 5 and tab.count(css(".table-a [aria-label^=Move]")) == 5

    // A second move isn't offered, even while the first is on its way.
    tab.set_network(:late_request(5s))
    tab.click("Move Ann to Table B")
    tab.set_network(:ok)
    expect tab.count(moves) == 0
    wait(7s)
    for name in ["Abe", "Zed"] { event.enter(name) }
    wait(2s)
    expect tables_on(tab) == ("Abe Cy Ed Gus Hal", "Ann Di Flo Ida Zed") and tab.count(moves) == 0
  })
}
