// Each of these plays a scene twice, changing only a secret, and fails if any route then sends an
// outsider something different.
import calls { Seen }
import server/scenarios { Reply, TestClient, anonymous }
import server/two_worlds
import ../share/dish { Dish }
import ../share/terms { Group }
import ./account { joined, signed_in }
import ./contest { Contest }
import ./entries
import ./fair
import ./lineup
import ./loaded_dice { ChosenSeed, SeedChoice }
import ./scratches
import ./main { play, play_with_loaded_dice }

with scenarios

test "nobody can tell how another cook voted, not even the host or an admin" {
  set_time_limit(5m)

  // Counting is meant to depend on the ballots.
  two_worlds.run(play, except: ["POST /_calls/rounds/close"], worlds => {
    event = fair.started(6)
    event.all_vote()
    (ann, one, other) =
      (event.cook("Ann"), event.ballot(:table_b, "Di Flo Bo"), event.ballot(:table_b, "Flo Bo Di"))
    outsiders = [event.host, event.cook("Bo"), event.cook("Cy"), signed_in("admin"), anonymous()]
    _ = worlds.secretly_either(ann, outsiders, () => ann.post_call(one), () => ann.post_call(other))
  })
}

test "nobody can tell how another cook voted in the final, not even a finalist" {
  set_time_limit(5m)
  two_worlds.run(play, except: ["POST /_calls/rounds/close"], worlds => {
    event = fair.in_final()
    event.all_vote()
    (ann, one, other) = (
      event.cook("Ann"),
      event.ballot(:final, "Gus Flo Cy Bo"),
      event.ballot(:final, "Cy Bo Gus Flo"),
    )
    outsiders = [event.host, event.cook("Bo"), event.cook("Di"), signed_in("admin"), anonymous()]
    _ = worlds.secretly_either(ann, outsiders, () => ann.post_call(one), () => ann.post_call(other))
  })
}

// Beside the other judge's "Ann Cy Ed Gus", both of Flo's ballots give the order Cy, Ann, Ed, Gus,
// with different totals. The final's are made in the same way.
test "the results of two ballots tell nobody more than their order, not even the other judge" {
  set_time_limit(5m)
  (group, first, second) = each(
    (Group.table_a, "Cy Ed Gus Ann", "Cy Ed Ann Gus"),
    (Group.final, "Cy Bo Di Ann", "Cy Bo Ann Di"),
  )

  two_worlds.run(play, worlds => {
    event = fair.started(7)
    for judge in ["Ann", "Cy", "Ed"] { event.vote(judge, "Bo Di Flo") }
    for judge in ["Bo", "Flo"] { event.vote(judge, "Ann Cy Ed Gus") }
    if group == :final { open_final_with_two_ballots(event) }
    (flo, one, other) = (event.cook("Flo"), event.ballot(group, first), event.ballot(group, second))
    outsiders = [event.host, event.cook("Bo"), event.cook("Ed")]
    _ = worlds.secretly_either(flo, outsiders, () => flo.post_call(one), () => flo.post_call(other))
    _ = event.sheet_of("Flo")  // The owner has to see a difference, and can't after the count.
    if group != :final { open_final_with_two_ballots(event) }
    event.close(:final)
  })
}

fn open_final_with_two_ballots(event: fair.Fair) {
  event.close(:first_round)
  for judge in ["Ed", "Flo"] { event.vote(judge, "Ann Cy Bo Di") }
}

// Bo and Di both put "Ann Cy Ed", so that's the order whichever ballot Flo hands in.
test "the results of three ballots don't tell whether a judge agreed with the other two" {
  set_time_limit(5m)
  two_worlds.run(play, worlds => {
    event = fair.started(6)
    event.all_vote()
    (flo, one, other) =
      (event.cook("Flo"), event.ballot(:table_a, "Ann Cy Ed"), event.ballot(:table_a, "Ed Cy Ann"))
    outsiders = [event.host, event.cook("Ann"), event.cook("Bo")]
    _ = worlds.secretly_either(flo, outsiders, () => flo.post_call(one), () => flo.post_call(other))
    _ = event.sheet_of("Flo")  // The owner has to see a difference, and can't after the count.
    open_final_with_two_ballots(event)
    event.close(:final)
  })
}

test "during the final, nobody can tell which finalist won their table" {
  set_time_limit(5m)
  two_worlds.run(play, worlds => {
    event = fair.started(6)
    event.all_vote()
    event.vote("Cy", "Di Bo Flo")
    (ann, one, other) =
      (event.cook("Ann"), event.ballot(:table_b, "Bo Di Flo"), event.ballot(:table_b, "Di Bo Flo"))
    outsiders = [event.host, event.cook("Bo"), event.cook("Flo")]
    _ = worlds.secretly_either(ann, outsiders, () => ann.post_call(one), () => ann.post_call(other))
    _ = event.sheet_of("Ann")  // The owner has to see a difference, and can't after the count.
    event.close(:first_round)
  })
}

test "until the results, no cook can tell who made a pot or what it's called" {
  set_time_limit(5m)
  is_final = each(false, true)
  two_worlds.run(play, worlds => {
    event = fair.with_cooks(6)
    (gus, ida) = (joined("Gus"), joined("Ida"))
    _ = worlds.secretly_either(
      owner: event.host,
      outsiders: [event.cook("Ann"), event.cook("Flo")],
      () => gus.post_call(Server.entries.enter(event.code, Dish { name: "Verde" })),
      () => ida.post_call(Server.entries.enter(event.code, Dish { name: "Blanco" })),
    )

    event.start()
    if is_final { send_stranger_to_final(event) }
  })
}

// The seventh pot is at Table A, and its cook isn't one of `event.cooks`.
fn send_stranger_to_final(event: fair.Fair) {
  known = event.pots("Ann Cy Ed")
  list = event.sheet_of("Bo").list else panic("Bo ranks Table A")
  ranking = list.samples.map(it => it.number).filter(number => not known.has(number)) + known
  for judge in ["Bo", "Di"] {
    event.cook(judge).send(Server.tasting.hand_in(event.id, list.draw, :table_a, ranking))
  }

  for judge in ["Ann", "Cy"] { event.vote(judge, "Bo Di Flo") }
  event.close(:first_round)
}

// The host knows who has entered, so here the worlds have the same cooks and differ in their draw.
test "a host who cooks can't tell whose pot is whose, or who reached the final"
    with ChosenSeed = SeedChoice {} {
  set_time_limit(5m)
  is_final = each(false, true)
  two_worlds.run(play_with_loaded_dice, worlds => {
    event = fair.with_cooks(6, host_cooks: true)
    seats = event.seats()
    _ = worlds.secretly_either(
      owner: event.cook("Ann"),
      outsiders: [event.host],
      () => event.start_with_seed(0),
      () => event.start_with_seed(lookalike_seed(seats, 0, ["Hal"])),
    )

    // Two names are left on each list of who has yet to vote, so that their order could tell.
    for judge in ["Hal", "Cy"] { event.vote_by_number(judge) }
    if is_final {
      for judge in event.cooks.keys() { event.vote_by_number(judge) }
      event.close(:first_round)
    }

    for seat in seats {
      _ = event.host.post_call(Server.lineup.move(seat.cook_id, event.id, :a))
    }
  })
}

test "until the results, no other cook can tell who scratched a pot" {
  set_time_limit(5m)
  is_final = each(false, true)
  two_worlds.run(play, worlds => {
    event = if is_final { fair.in_final() } else { fair.started(7) }
    (cy, scratch) = (event.cook("Cy"), event.scratching("Cy"))
    outsiders = [event.cook("Ann"), event.cook("Bo"), event.cook("Di")]
    _ = worlds.secretly_either(
      cy,
      outsiders,
      () => cy.post_call(scratch),
      () => event.host.post_call(scratch),
    )
    for outsider in outsiders { _ = outsider.post_call(scratch) }
  })
}

test "no other cook can tell who scratched a pot by putting it back, or once it's back" {
  set_time_limit(5m)
  is_final = each(false, true)
  two_worlds.run(play, worlds => {
    event = if is_final { fair.in_final() } else { fair.started(7) }
    (cy, scratch, put_back) = (event.cook("Cy"), event.scratching("Cy"), event.putting_back("Cy"))
    outsiders = [event.cook("Ann"), event.cook("Bo"), event.cook("Di")]
    _ = worlds.secretly_either(
      cy,
      outsiders,
      () => cy.post_call(scratch),
      () => event.host.post_call(scratch),
    )

    // The owner has to see a difference, and can't once it's back.
    scratcher = if event.sheet_of("Cy").scratched_by == :cook { cy } else { event.host }
    for outsider in outsiders { _ = outsider.post_call(put_back) }
    scratcher.send(put_back)
    for outsider in outsiders { _ = outsider.post_call(put_back) }
  })
}

// A put-back opens the ballots, to see that each has the pot.
test "a put-back tells nobody how a judge voted, whether or not it's refused" {
  set_time_limit(5m)
  two_worlds.run(play, except: ["POST /_calls/rounds/close"], worlds => {
    event = fair.started(8)
    event.scratch("Ida")
    (ann, one, other) =
      (event.cook("Ann"), event.ballot(:table_b, "Di Flo Bo"), event.ballot(:table_b, "Flo Bo Di"))
    outsiders = [event.host, event.cook("Di"), event.cook("Ida")]
    _ = worlds.secretly_either(ann, outsiders, () => ann.post_call(one), () => ann.post_call(other))
    event.scratch("Di")
    expect event.put_back("Ida") fails e and e.kind is :invalid
    event.put_back("Di")
  })
}

// The same number is scratched in both worlds, by its cook. For Hal it's Ann's pot or another
// cook's, and for Ann and Bo it's the host's or Di's.
test "no cook can tell whose pot was scratched or put back, even if one of them is the host"
    with ChosenSeed = SeedChoice {} {
  set_time_limit(5m)
  (is_hosts, is_put_back) = (each(false, true), each(false, true))
  two_worlds.run(play_with_loaded_dice, worlds => {
    event = fair.with_cooks(6, host_cooks: true)
    seats = event.seats()
    kept: List<Text> = if is_hosts { ["Ann", "Bo"] } else { ["Hal"] }
    outsiders = kept.map(name => event.cook(name))
    _ = worlds.secretly_either(
      owner: event.cook("Di"),
      outsiders: outsiders,
      () => event.start_with_seed(0),
      () => event.start_with_seed(lookalike_seed(seats, 0, kept)),
    )

    first_draw = Contest {}.with_next_draw(seats.map(seat => (seat.name, seat.table)), 0)
    number = first_draw.pot_of(if is_hosts { "Hal" } else { "Ann" })?.number else never
    scratch = Server.scratches.add(event.id, event.phase(), number)
    put_back = Server.scratches.put_back(event.id, event.phase(), number)

    // Everyone tries before it's scratched or after, and only its cook succeeds.
    expect event.cooks.values().count(cook => cook.post_call(scratch).status() == 200) == 1
    if is_put_back {
      expect event.cooks.values().count(cook => cook.post_call(put_back).status() == 200) == 1
    }

    for outsider in outsiders {
      _ = outsider.post_call(put_back)
      event.vote_by_number(outsider.name)
      for group in Group.all {
        _ = outsider.post_call(Server.tasting.hand_in(event.id, 1, group, [number]))
      }
    }
  })
}

// Finds a draw that leaves the `kept` cooks and each table their numbers, but moves everyone else.
fn lookalike_seed(seats: [lineup.Seat], seed: u64, kept: [Text]) -> u64 {
  cooks = seats.map(seat => (seat.name, seat.table))
  original = Contest {}.with_next_draw(cooks, seed).pots
  var candidate = seed
  loop {
    candidate += 1
    is_alike = Contest {}.with_next_draw(cooks, candidate).pots.all(pot => {
      was = original[pot.number - 1]
      pot.table == was.table and (pot.cook_id == was.cook_id) == kept.has(pot.cook_id)
    })

    if is_alike { return candidate }
  }
}
