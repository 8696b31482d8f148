// What the host does before the tasting: inviting the cooks, and splitting them into two tables.
import calls { Seen }
import random
import unicode
import server/backend { After, Tx, User }
import ../share/terms { Phase, Table, evens_out, why_moves_are_limited }
import ./access
import ./account
import ./contest { Contest }
import ./state { Cookoff, Entry, State }

pub data Seat { key cook_id: Text, name: Text, table: Table }

// This has no dishes, since the host may be about to taste them. `refusal` says why the tasting
// can't start yet.
pub data Lineup { code: Text, seats: List<Seat>, refusal: Text? }

export query get(user: User, db: State, id: Text) -> Lineup {
  code = access.hosted(db, user, id).code
  seats = seats_of(db, id)
  Lineup { code, refusal: start_refusal(seats), seats }
}

fn seats_of(db: State, id: Str) -> List<Seat> {
  claim every seat in result { db.entries.row((id, seat.cook_id))?.table == seat.table }
  claim every key: (Text, Text) {
    if key.0 == id and db.entries.row(key) is not none {
      any seat in result { seat.cook_id == key.1 }
    }
  }

  seats = db.entries.all().under(id).to_list().map(((key, entry)) => {
    Seat { cook_id: key.1, name: account.name_of(db, key.1), table: entry.table }
  })

  seats.sorted_by(seat => unicode.name_key(seat.name))
}

fn start_refusal(seats: [Seat]) -> Text? {
  contest.split_refusal(
    seats.count(seat => seat.table == :a),
    seats.count(seat => seat.table == :b),
  )
}

export mutation move(user: User, edit db: State, cook_id: Text, id: Text, table: Table) {
  cookoff = access.hosted(db, user, id)
  cookoff.check_takes_entries()
  entry = db.entries.get((id, cook_id)) else fail calls.invalid("That cook has withdrawn.")
  if entry.table == table { return }
  if access.may_only_even_tables(access.part(db, user, id), cookoff.contest)
      and not evens_out(db.cooks_at(id, entry.table), db.cooks_at(id, table)) {
    fail calls.invalid(why_moves_are_limited)
  }

  db.entries.put((id, cook_id), Entry { ..entry, table })
}

export mutation remove(user: User, edit db: State, cook_id: Text, id: Text) {
  access.hosted(db, user, id).check_takes_entries()
  db.entries.remove((id, cook_id))
}

// A transaction can't ask for random numbers, so it's handed one of these.
fn new_seed() -> u64 { Random.bytes(8).load_le64(0) }

// Deals the cooks out to the two tables at random.
export mutation shuffle(_user: User, id: Text) -> After<Shuffle, ()> {
  After(Shuffle { id, seed: new_seed() })
}

data Shuffle { id: Text, seed: u64 }

Shuffle is backend.Change {
  fn save(self, user: User, edit db: State, edit _tx: Tx) {
    cookoff = access.hosted(db, user, @id)
    cookoff.check_takes_entries()
    if access.may_only_even_tables(access.part(db, user, @id), cookoff.contest) {
      fail calls.invalid(why_moves_are_limited)
    }

    var rng = random.new(@seed), seats = seats_of(db, @id)
    rng.shuffle(edit seats)
    spec undealt = db.entries
    for index, seat in seats {
      invariant every key: (Text, Text) { key.0 == @id or db.entries.row(key) == undealt.row(key) }
      invariant every key: (Text, Text) { db.entries.row(key)?.dish == undealt.row(key)?.dish }

      table = if index % 2 == 0 { Table.a } else { Table.b }
      _ = db.entries.update((@id, seat.cook_id), entry => { entry.table = table })
    }
  }
}

// Numbers the pots, which opens the first round. It's refused if anyone has entered, left or moved
// since the host looked.
export mutation start(
  _user: User,
  id: Text,
  phase: Phase,
  seen: Seen<List<Seat>>,
) -> After<Start, ()> {
  // A seed that's fixed, or comes from the clock or an id, would let anyone work out the numbers.
  claim if succeeds {
    any Random.bytes(_) returned fresh { result.value.seed == fresh.load_le64(0) }
  }

  After(Start { id, phase, seen, seed: new_seed() })
}

data Start { id: Text, phase: Phase, seen: Seen<List<Seat>>, seed: u64 }

Start is backend.Change {
  fn save(self, user: User, edit db: State, edit _tx: Tx) {
    claim before Contest.with_next_draw(_, _, seed) { seed == @seed }

    cookoff = access.hosted(db, user, @id)
    cookoff.check_takes_entries()
    if @phase != cookoff.contest.phase() {
      fail calls.invalid("Entries have been reopened. Check the tables, and start again.")
    }

    seats = seats_of(db, @id)
    @seen.check_unchanged(seats, message: "The tables have changed. Check them, and start again.")
    if start_refusal(seats) is some(reason) { fail calls.invalid(reason) }
    db.cookoffs.put(@id, Cookoff { ..cookoff, contest: draw_for(seats, cookoff.contest, @seed) })
  }
}

fn draw_for(seats: [Seat], current: Contest, seed: u64) -> Contest {
  claim every pot in result.pots {
    any seat in seats { seat.cook_id == pot.cook_id and seat.table == pot.table }
  }

  claim every seat in seats {
    any pot in result.pots { pot.cook_id == seat.cook_id }
  }

  claim every table: Table {
    result.pots.count(pot => pot.table == table) == seats.count(seat => seat.table == table)
  }

  cooks = seats.map(seat => (seat.cook_id, seat.table))
  drawn = current.with_next_draw(cooks, seed)
  prove every table: Table {
    drawn.pots.count(pot => pot.table == table) == cooks.count(cook => cook.1 == table)
  } by {
    prove drawn.pots.map(pot => (pot.cook_id, pot.table)).count(cook => cook.1 == table)
      == cooks.count(cook => cook.1 == table)
  }

  drawn
}

// For a latecomer, or when a scratch won't do. `draw` is the one that the host is looking at.
export mutation reopen(user: User, edit db: State, id: Text, draw: Int) {
  cookoff = access.hosted(db, user, id)
  if cookoff.contest.stage() != :first_round or cookoff.contest.draw != draw {
    fail calls.invalid("The cookoff has moved on, so entries weren't reopened.")
  }

  db.cookoffs.put(id, Cookoff { ..cookoff, contest: cookoff.contest.without_pots() })
}
