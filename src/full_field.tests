// The largest cookoff, played with random ballots, against a count that shares no code with the
// app's.
import random
import test_tabs { css }
import server/scenarios { kill, start }
import ./fair { Fair }
import ./main { play }
import ./results
import ./scratches
import ./tasting

// Has every judge vote at random, and returns their ballots.
fn vote_at_random(event: Fair) -> List<List<Int>> {
  var rng = random.new(7), ballots = List<List<Int>>()
  for _, cook in event.cooks {
    list = cook.send(Server.tasting.sheet(event.id))?.list else continue
    ranking = rng.sample(list.samples.map(sample => sample.number), list.samples.size)
    cook.send(Server.tasting.hand_in(event.id, list.draw, list.group, ranking))
    ballots.push(ranking)
  }

  ballots
}

// Returns each pot's total, its first places as a negative, and its number, with the best first.
fn count_by_hand(ballots: [List<Int>], scratched: [Int] = []) -> List<(Int, Int, Int)> {
  var rows = Map<Int, (Int, Int, Int)>()
  for ballot in ballots {
    var rank = 0
    for pot in ballot {
      if scratched.has(pot) { continue }
      rank += 1
      edit row = rows.get_or_insert(pot, (0, 0, pot))
      row.0 += rank
      if rank == 1 { row.1 -= 1 }
    }
  }

  rows.values().sorted()
}

test "sixty cooks get the results that a count by hand gives" with scenarios, test_tabs {
  set_time_limit(2m)
  play(() => {
    event = fair.started(60)

    // The cooks alternate between the tables, so each pair has a ballot for B and one for A.
    pairs = vote_at_random(event)
    b = count_by_hand(List.filled_by(30, i => pairs[2 * i]))
    a = count_by_hand(List.filled_by(30, i => pairs[2 * i + 1]))
    event.close(:first_round)
    final_ballots = vote_at_random(event)
    expect final_ballots.size == 56
    expect final_ballots[0].sorted() == [a[0].2, a[1].2, b[0].2, b[1].2].sorted()
    event.close(:final)

    (tab, rows) = (event.open_as(event.cook("cook59")), count_by_hand(final_ballots) + a + b)
    expect tab.texts(css(".entrant .sr-only")) == rows.map(row => Text("Pot {row.2}"))
    expect fair.saved_figures() == rows.map(row => (row.0, -row.1))
  })
}

test "sixty ballots still count after 28 pots are scratched from a table, and a restart"
    with scenarios, test_tabs {
  set_time_limit(2m)
  play(() => {
    event = fair.started(60)
    (pairs, round) = (vote_at_random(event), event.phase())
    (out_of_a, out_of_b) = (pairs[1][..28], pairs[0][..5])
    for number in out_of_a + out_of_b {
      event.host.send(Server.scratches.add(event.id, round, number))
    }

    expect event.host.send(Server.scratches.add(event.id, round, pairs[1][28])) fails e
      and e.message.starts_with("Table A has to keep 2 pots")
    kill()
    start([])
    event.close(:first_round)

    b = count_by_hand(List.filled_by(30, i => pairs[2 * i]), out_of_b)
    a = count_by_hand(List.filled_by(30, i => pairs[2 * i + 1]), out_of_a)
    final_ballots = vote_at_random(event)
    expect final_ballots.size == 56
    expect final_ballots[0].sorted() == [pairs[1][28], pairs[1][29], b[0].2, b[1].2].sorted()
    event.host.send(Server.scratches.add(event.id, event.phase(), b[0].2))
    event.close(:final)

    last = count_by_hand(final_ballots, [b[0].2])
    expect fair.saved_figures() == (last + a + b).map(row => (row.0, -row.1))
    listed = last.map(row => row.2)
      + [b[0].2]
      + a.map(row => row.2)
      + out_of_a.sorted()
      + b.map(row => row.2)
      + out_of_b.sorted()
    tab = event.open_as(event.cook("cook59"))
    expect tab.texts(css(".entrant .sr-only")) == listed.map(number => Text("Pot {number}"))
    expect tab.texts(css("h3"))
      == ["The final 56 ballots", "Table A 30 ballots", "Table B 30 ballots"]
  })
}

test "sixty ballots give the order that they would have, once 28 scratches are undone"
    with scenarios {
  set_time_limit(2m)
  play(() => {
    event = fair.started(60)
    (pairs, round) = (vote_at_random(event), event.phase())
    out = pairs[1][..28]
    for number in out {
      event.host.send(Server.scratches.add(event.id, round, number))
    }

    kill()
    start([])
    for number in out.sorted() {
      event.host.send(Server.scratches.put_back(event.id, round, number))
    }

    kill()
    start([])
    event.close(:first_round)

    b = count_by_hand(List.filled_by(30, i => pairs[2 * i]))
    a = count_by_hand(List.filled_by(30, i => pairs[2 * i + 1]))
    last = count_by_hand(vote_at_random(event))
    event.close(:final)
    expect fair.saved_figures() == (last + a + b).map(row => (row.0, -row.1))
    sent = event.host.send(Server.results.get(event.id)) else never
    expect sent.a.placings.map(it => it.pot) == a.map(row => row.2) and sent.a.scratched.is_empty()
    expect (sent.a.ballot_count, sent.b.ballot_count) == (30, 30)
  })
}
