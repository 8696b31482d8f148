import tasks
import server/scenarios { anonymous }
import ./account { joined }
import ./fair { started }
import ./main { play }

with scenarios

test "each cook's tasting list is the other table, in the order of its numbers" {
  play(() => {
    event = started(7)
    for (name, others) in [("Ann", "Bo Di Flo"), ("Bo", "Ann Cy Ed Gus")] {
      list = event.sheet_of(name).list else never
      expect list.samples.map(sample => sample.number) == event.pots(others).sorted()
    }
  })
}

test "the server refuses the ballots that the page doesn't offer" {
  play(() => {
    event = started(6)
    (ann, valid) = (event.cook("Ann"), event.ballot(:table_b, "Bo Di Flo"))
    expect ann.send(event.ballot(:table_a, "Ann Cy Ed")) fails e
      and e.message == "You can't rank a group that has your own dish in it."
    for cooks in ["Bo Di", "Bo Di Di", "Bo Di Flo Bo", "Ann Bo Di", "Ann Bo Di Flo"] {
      expect ann.send(event.ballot(:table_b, cooks)) fails e
        and e.message == "Place every pot on your tasting list exactly once."
    }

    expect event.host.send(valid) fails e and e.message == "Only the cooks get a ballot."
    expect joined("Mal").send(valid) fails e and e.kind is :not_found
    expect anonymous().send(valid) fails e and e.kind is :signed_out
    expect event.sheet_of("Ann").list?.ballot is none
  })
}

test "cooks who vote at the same moment each get their own ballot back" {
  play(() => {
    event = started(6)
    votes = [("Ann", "Bo Di Flo"), ("Cy", "Di Flo Bo"), ("Ed", "Flo Bo Di")]
    ballots = votes.map(vote => event.ballot(:table_b, vote.1))
    _ = simulate(
      only: [],
      () => tasks.map_index(3, i => event.cook(votes[i].0).post_call(ballots[i])),
    )
    for (judge, cooks) in votes {
      expect event.sheet_of(judge).list?.ballot == event.pots(cooks)
    }
  })
}

test "a ballot that was accepted survives a crash, and one that wasn't leaves the last intact" {
  play(() => {
    event = started(6)
    event.vote("Ann", "Bo Di Flo")
    second = event.ballot(:table_b, "Flo Di Bo")
    reply = simulate(() => event.cook("Ann").post_call(second))
    saved = event.sheet_of("Ann").list?.ballot
    expect saved == event.pots("Flo Di Bo")
      or (reply.end is not :status(200) and saved == event.pots("Bo Di Flo"))
  })
}
