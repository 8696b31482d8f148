import server/access_test { Customer }
import server/request_search
import server/scenarios { TestClient, anonymous }
import server/two_worlds
import ../share/details { Details }
import ../share/dish { Dish }
import ../share/terms { Stage, Table }
import ./account { joined, signed_in }
import ./fair { Fair }
import ./main { play }
import ./people { invited }
import ./cookoffs
import ./entries
import ./lineup
import ./results
import ./scratches

// This fails if a user can see or change what's another's, or use what's only for staff. It finds
// each export by itself. What the app is meant to share is listed here.
test "each route keeps users apart" with scenarios {
  set_time_limit(5m)
  access_test.run(play, set_up_users, [
    :shared("/_calls/account/join"),
    :shared("/_calls/reset/*"),
    // A code is meant to work for whoever has it, and entering makes them part of the cookoff.
    :shared("/_calls/entries/invitation"),
    :shared_input("/_calls/entries/enter", "code"),
    :grants_access("/_calls/entries/enter"),
  ])
}

// The test above lets a `:shared` route send anything. This one plays a scene twice, changing only
// a secret, and fails if any route then sends an outsider something different.
test "only staff can tell what a member's email address is" with scenarios {
  set_time_limit(5m)
  two_worlds.run(play, worlds => {
    (admin, (bo, _)) = (signed_in("admin"), invited("bo"))
    _ = worlds.secretly_either(
      owner: admin,
      outsiders: [bo, anonymous()],
      () => admin.post_call(Server.people.invite("Ann", "ann@example.com", :member)),
      () => admin.post_call(Server.people.invite("Ann", "amy@example.com", :member)),
    )
  })
}

// Each seed takes a minute or two, which is too long for all 128.
type SearchSeed = u8 where it < 16

test "no run of requests breaks a rule or makes the server panic" (seed: SearchSeed)
    with scenarios {
  set_time_limit(10m)
  request_search.run(play, seed, set_up_users)
}

// List what a lower role may use after `except`, so that a route that's added later is refused too.
const only_for_admins = """
  /_calls/people/* except /_calls/people/list /_calls/people/invite /_calls/people/withdraw
  /_calls/people/set_disabled
  """

// This is called for each of two users, on one server. If the test can't make an export work, it
// prints a line to add here, and a release waits for that.
fn set_up_users(name: Str) -> Customer {
  (user, signed_out, admin) = (joined(name), joined("old-{name}"), signed_in("admin"))
  expect signed_out.post("/_calls/sign_out", "").status() == 204
  ((clerk, _), (leaver, leaver_id)) =
    (invited("clerk-{name}", :staff), invited("left-{name}", :staff))
  Customer {
    people: hold_cookoffs(user, name),
    staff: [copy admin, copy clerk],  // They may see every user's data.
    staff_only: ["/_calls/people/*"],
    refused: [(signed_out, "/_calls/account/my_name"), (clerk, only_for_admins)],
    leavers: [(leaver, admin.new_call(Server.people.set_disabled(leaver_id, true)))],
  }
}

// The test learns from these calls how to make each export work, so a cookoff is left at each
// stage. This returns the cooks, of whom the host is one.
fn hold_cookoffs(host: TestClient, name: Str) -> List<TestClient> {
  var cooks = List.filled_by(6, i => if i == 0 { copy host } else { joined("cook{i}-{name}") })
  for last in Stage.all {
    event = with_entries(host, cooks, name)
    for stage in Stage.all[..Int(last)] {
      if stage == :entries { event.start() } else { event.close(stage) }
      event.all_vote()
    }

    if last == :results { _ = host.send(Server.results.get(event.id)) }
  }

  reopened = with_entries(host, cooks, name)
  seats = reopened.seats().filter(seat => seat.name != name)
  for table in Table.all {
    host.send(Server.lineup.move(seats[0].cook_id, reopened.id, table))
  }

  reopened.start()
  reopened.reopen()
  for seat in seats.filter(it => it.table == :a) {
    host.send(Server.lineup.remove(seat.cook_id, reopened.id))
  }

  host.send(Server.lineup.move(seats[0].cook_id, reopened.id, :a))
  cooks.push(joined("cook6-{name}"))
  scratch_in_each_round(host, cooks[1..], name)
  cooks
}

// This host has no dish, so may scratch pot 1 whoever draws it when the calls are replayed.
fn scratch_in_each_round(host: TestClient, cooks: [TestClient], name: Str) {
  event = with_entries(host, cooks, name)
  event.start()
  event.all_vote()
  scratch_twice(event, 1)
  event.close(:first_round)
  scratch_twice(event, event.progress().groups[0].pots[0].number)
}

fn scratch_twice(event: Fair, number: Int) {
  round = event.phase()
  event.host.send(Server.scratches.add(event.id, round, number))
  event.host.send(Server.scratches.put_back(event.id, round, number))
  event.host.send(Server.scratches.add(event.id, round, number))
}

fn with_entries(host: TestClient, cooks: [TestClient], name: Str) -> Fair {
  id = host.send(Server.cookoffs.create(Details { title: "{name}'s cookoff" }))
  code = host.send(Server.lineup.get(id)).code
  dish = Dish { name: "{name}'s chili", allergens: "{name}'s peanuts" }
  for cook in cooks { _ = cook.send(Server.entries.enter(code, dish)) }
  _ = cooks[0].send(Server.entries.change_dish(id, calls.Edit.of(dish, dish)))
  Fair { id, code, host, cooks: Map.of(cooks, cook => (cook.name, cook)) }
}
