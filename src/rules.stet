// The longer tests of `State.rules`. Each is about one row as it `was` and as it is `now`, which is
// none before it's added and after it's removed.
import server/private_rows { Reader }
import ../share/terms { Group, Table, closed_up }
import ./contest { Contest, Pot, Scratch }
import ./scoring { Tally }
import ./state { Ballot, Cookoff, Entry, State }

// Whose pot may be scratched or put back is left to `is_theirs_to_scratch`.
pub fn is_host_or_only_scratches(user_id: Str, was: Cookoff?, now: Cookoff?) -> Bool {
  earlier = was else return true
  if earlier.host_id == user_id { return true }
  later = now else return false
  later.contest.scratches != earlier.contest.scratches
    and later == Cookoff {
      ..earlier,
      contest: Contest { ..earlier.contest, scratches: later.contest.scratches },
    }
}

pub fn keeps_results(was: Cookoff?, now: Cookoff?) -> Bool {
  earlier = was else return true
  if earlier.is_over() { return now == was }
  later = now else return true
  earlier.contest.first_round is none
    or (later.contest.first_round == earlier.contest.first_round
      and later.contest.pots == earlier.contest.pots)
}

// Returns whether each result that a change adds passes `test`, and leaves the pots as they were.
pub fn all_new_results(was: Cookoff?, now: Cookoff?, test: fn(Group, Tally) -> Bool) -> Bool {
  Group.all.all(group => {
    tally = result_of(now, group) else return true
    result_of(was, group) == tally
      or (now?.contest.pots == was?.contest.pots and test(group, tally))
  })
}

fn result_of(cookoff: Cookoff?, group: Group) -> Tally? {
  saved = try cookoff?.contest
  match group {
    :table_a => saved.first_round?.a
    :table_b => saved.first_round?.b
    :final => saved.final
  }
}

pub fn is_the_count(before: State, id: Str, group: Group, tally: Tally) -> Bool {
  current = before.cookoffs.get(id)?.contest else return false
  rankings = before.ballots_for(id, current.draw, group).map(((_, stored)) => {
    stored.read(private_rows.read_as(stored.owner))?.ranking else panic("its owner can read it")
  })

  scratched = current.scratched_from(group)
  struck = rankings.map(it => closed_up(it, scratched))
  current.stage() == group.stage and tally == scoring.tally(current.numbers_left_in(group), struck)
}

// The judges whom such a host shuts out are always fewer than those who were heard.
pub fn cooking_host_waits_for_most(before: State, id: Str, was: Cookoff?, now: Cookoff?) -> Bool {
  earlier = was else return true
  not before.entries.has((id, earlier.host_id)) or all_new_results(was, now, (group, tally) => {
    judge_count = earlier.contest.pots.count(pot => not earlier.contest.is_in(pot, group))
    Int(judge_count) - tally.ballot_count < tally.ballot_count
  })
}

// This also keeps `draw` above 0 for good, once a cookoff has had pots.
pub fn keeps_numbers(was: Cookoff?, now: Cookoff?) -> Bool {
  earlier = was?.contest else Contest {}
  later = now?.contest else return true
  if later.draw == earlier.draw { return later.pots == earlier.pots or later.pots.is_empty() }
  later.draw > earlier.draw and earlier.pots.is_empty()
}

// The pots that a change has just numbered, if it has.
fn new_pots(was: Cookoff?, now: Cookoff?) -> List<Pot>? {
  pots = try now?.contest.pots
  if pots.is_empty() or was?.contest.pots == pots { none } else { pots }
}

// A Contest can't hold two pots of one cook, so this pairs the pots and the entries off.
pub fn draws_the_entries(after: State, id: Str, was: Cookoff?, now: Cookoff?) -> Bool {
  pots = new_pots(was, now) else return true
  are_the_entries(after, id, pots)
}

fn are_the_entries(db: State, id: Str, pots: [Pot]) -> Bool {
  claim result
    == (every pot in pots { db.entries.row((id, pot.cook_id))?.table == pot.table }
      and every key: (Text, Text) {
        if key.0 == id and db.entries.row(key) is not none {
          any pot in pots { pot.cook_id == key.1 }
        }
      })

  pots.all(pot => db.entries.get((id, pot.cook_id))?.table == pot.table)
    and db.entries.all().under(id).keys().all(key => pots.any(pot => pot.cook_id == key.1))
}

pub fn draws_two_halves(was: Cookoff?, now: Cookoff?) -> Bool {
  pots = new_pots(was, now) else return true
  (at_a, at_b) = (pots.count(pot => pot.table == :a), pots.count(pot => pot.table == :b))
  at_a >= 3 and at_b >= 3 and -1 <= Int(at_a) - at_b <= 1
}

// Scratches are added and undone one at a time, and none outlasts the pots' numbers.
pub fn keeps_scratches(was: Cookoff?, now: Cookoff?) -> Bool {
  earlier = was?.contest else Contest {}
  later = now?.contest else return true
  if later.draw != earlier.draw or later.pots != earlier.pots { return later.scratches.is_empty() }
  if new_scratch(was, now) is some(added) {
    return later.scratches == earlier.scratches + [added]
      and not earlier.scratched_from(added.group).has(added.pot)
  }

  later.scratches == earlier.scratches
    or earlier.scratches.any(
      undone => later.scratches == earlier.scratches.filter(it => it != undone)
    )
}

// Given the rule above, this is the only scratch that a change can have added.
fn new_scratch(was: Cookoff?, now: Cookoff?) -> Scratch? {
  scratches = try now?.contest.scratches
  if scratches.size > (was?.contest.scratches.size else 0) { scratches.last() } else { none }
}

// Returns whether any scratch that a change adds passes `test`, with the cookoff that now has it.
pub fn all_new_scratches(was: Cookoff?, now: Cookoff?, test: fn(Cookoff, Scratch) -> Bool) -> Bool {
  (some(later), some(added)) = (now, new_scratch(was, now)) else return true
  test(later, added)
}

// The same for each scratch that a change undoes. A reopen takes the pots away, and puts none back.
pub fn all_put_backs(was: Cookoff?, now: Cookoff?, test: fn(Cookoff, Scratch) -> Bool) -> Bool {
  (some(earlier), some(later)) = (was, now) else return true
  later.contest.pots != earlier.contest.pots
    or earlier.contest.scratches.all(it => later.contest.scratches.has(it) or test(later, it))
}

// What's saved of who scratched it has to be true as well, so this also says who may put it back.
pub fn is_theirs_to_scratch(
  before: State,
  user_id: Str,
  id: Str,
  cookoff: Cookoff,
  scratch: Scratch,
) -> Bool {
  match scratch.by {
    :cook => cookoff.contest.pots.any(pot => pot.number == scratch.pot and pot.cook_id == user_id)
    :host => cookoff.host_id == user_id and not before.entries.has((id, user_id))
  }
}

pub fn is_being_ranked(current: Contest, scratch: Scratch) -> Bool {
  scratch.group.stage == current.stage()
    and current.pots.any(pot => pot.number == scratch.pot and current.is_in(pot, scratch.group))
}

pub fn every_ballot_places(db: State, id: Str, draw: Int, scratch: Scratch) -> Bool {
  db.ballots_for(id, draw, scratch.group).all(((_, stored)) => {
    stored.read(private_rows.read_as(stored.owner)) is some(ballot)
      and ballot.ranking.has(scratch.pot)
  })
}

pub fn places_no_scratched_pot(was: Cookoff?, now: Cookoff?) -> Bool {
  later = now?.contest else return true
  all_new_results(was, now, (group, tally) => {
    tally.scores.all(score => not later.scratched_from(group).has(score.pot))
  })
}

pub fn may_change_entry(
  before: State,
  user_id: Str,
  key: (Text, Text),
  was: Entry?,
  now: Entry?,
) -> Bool {
  (id, cook_id) = key
  (is_cook, is_host) = (cook_id == user_id, before.cookoffs.get(id)?.host_id == user_id)
  earlier = was else return is_cook
  later = now else return is_cook or is_host
  (later.dish == earlier.dish or is_cook) and (later.table == earlier.table or is_host)
}

pub fn entry_changes_in_time(cookoff: Cookoff?, was: Entry?, now: Entry?) -> Bool {
  match cookoff?.contest.stage() {
    some(:entries) => true
    some(:first_round) | some(:final) => was?.table == now?.table
    some(:results) => was == now
    none => now is none
  }
}

pub fn has_hosted_a_draw(cookoff: Cookoff?, user_id: Str) -> Bool {
  cookoff is some(saved) and saved.host_id == user_id and saved.contest.draw > 0
}

// The table that a cook leaves loses some of its lead, and doesn't end up the smaller.
pub fn cooking_host_only_evens_out(
  before: State,
  after: State,
  id: Str,
  was: Entry?,
  now: Entry?,
) -> Bool {
  (some(left), some(joined)) = (was?.table, now?.table) else return true
  cookoff = before.cookoffs.get(id) else return true
  is_limited = cookoff.contest.draw > 0 and before.entries.has((id, cookoff.host_id))
  left == joined
    or not is_limited
    or 0 <= lead(after, id, left, joined) < lead(before, id, left, joined)
}

fn lead(db: State, id: Str, table: Table, other: Table) -> Int {
  db.cooks_at(id, table) - db.cooks_at(id, other)
}

// Returns whether each ballot that a change saves is the reader's own, is filed under their name
// and its group, and passes `test`.
pub fn all_new_ballots(
  before: State,
  after: State,
  reader: Reader,
  test: fn(Contest, Ballot) -> Bool,
) -> Bool {
  after.ballots.all_changes(before.ballots, (key, _, now) => {
    stored = now else return true
    (id, draw, group_name, cook_id) = key
    stored.read(reader) is some(ballot)
      and cook_id == reader.owner
      and group_name == ballot.group.name
      and after.cookoffs.get(id) is some(cookoff)
      and draw == cookoff.contest.draw
      and test(cookoff.contest, ballot)
  })
}

pub fn is_impartial_cook(current: Contest, user_id: Str, ballot: Ballot) -> Bool {
  current.pots.any(pot => pot.cook_id == user_id) and current.pots.all(pot => {
    pot.cook_id != user_id
      or not (current.is_in(pot, ballot.group) or ballot.ranking.has(pot.number))
  })
}
