// The condition of each rule in `State.rules`, under the same headings and in the same order. Each
// judges a change by the State `before` and `after` it. A row as it `was` is none before it's
// added, and as it is `now` is none once it's removed.
//
// No query or mutation calls these, so that one slip can't change both a rule and what it checks.
import server/private_rows { Reader }
import ../share/terms { Group, Table, closed_up }
import ./contest { Contest, Pot, Scratch }
import ./roles { Role }
import ./scoring { Tally }
import ./state { Ballot, Cookoff, State }

// ## Accounts

pub fn only_staff_name_others(before: State, after: State, user_id: Str, role: Int) -> Bool {
  after.names.all_changes(before.names, (member_id, _, _) => member_id == user_id)
    or role >= Role.staff.rank()
}

// ## Hosts

pub fn only_host_runs_cookoff(before: State, after: State, user_id: Str) -> Bool {
  only_host_edits = after.cookoffs.all_changes(before.cookoffs, (_, was, now) => {
    earlier = was else return true
    earlier.host_id == user_id
      or (now is some(later) and only_scratches_or_puts_back(earlier, later))
  })

  only_host_edits
    and after.cookoffs.all_new_values(before.cookoffs, it => it.host_id, id => id == user_id)
}

// Whose pot it may be is left to `may_scratch_or_put_back`.
fn only_scratches_or_puts_back(earlier: Cookoff, later: Cookoff) -> Bool {
  later.contest.scratches != earlier.contest.scratches
    and later == Cookoff {
      ..earlier,
      contest: Contest { ..earlier.contest, scratches: later.contest.scratches },
    }
}

pub fn host_enters_before_first_draw(before: State, after: State) -> Bool {
  after.entries.all_changes(before.entries, (key, was, _) => {
    was is not none or not has_hosted_a_draw(after.cookoffs.get(key.0), key.1)
  })
}

fn has_hosted_a_draw(cookoff: Cookoff?, user_id: Str) -> Bool {
  cookoff is some(saved) and saved.host_id == user_id and saved.contest.draw > 0
}

// The table that a cook leaves loses some of its lead, and doesn't end up the smaller.
pub fn cooking_host_only_evens_out(before: State, after: State) -> Bool {
  after.entries.all_changes(before.entries, (key, was, now) => {
    id = key.0
    (some(left), some(joined)) = (was?.table, now?.table) else return true
    cookoff = before.cookoffs.get(id) else return true
    is_limited = cookoff.contest.draw > 0 and before.entries.has((id, cookoff.host_id))
    left == joined
      or not is_limited
      or 0 <= lead(after, id, left, joined) < lead(before, id, left, joined)
  })
}

fn lead(db: State, id: Str, table: Table, other: Table) -> Int {
  db.cooks_at(id, table) - db.cooks_at(id, other)
}

// The judges whom such a host shuts out are always fewer than those who were heard.
pub fn cooking_host_waits_for_most(before: State, after: State) -> Bool {
  after.cookoffs.all_changes(before.cookoffs, (id, was, now) => {
    earlier = was else return true
    not before.entries.has((id, earlier.host_id)) or all_new_results(was, now, (group, tally) => {
      judge_count = earlier.contest.pots.count(pot => not earlier.contest.is_in(pot, group))
      Int(judge_count) - tally.ballot_count < tally.ballot_count
    })
  })
}

// ## Limits

pub fn sixty_cooks_at_most(before: State, after: State) -> Bool {
  after.entries.all_changes(before.entries, (key, was, _) => {
    was is not none or after.entries.count_under(key.0) <= 60
  })
}

// This tests only a new cookoff, so an account that's over the limit can go on with its own.
pub fn fifty_unfinished_at_most(before: State, after: State) -> Bool {
  after.cookoffs.all_new_values(
    before.cookoffs,
    cookoff => cookoff.host_id,
    host_id => after.unfinished_count(host_id) <= 50,
  )
}

// ## Results

pub fn keeps_results(before: State, after: State) -> Bool {
  after.cookoffs.all_changes(before.cookoffs, (_, was, now) => {
    earlier = was else return true
    if earlier.is_over() { return now == was }
    later = now else return true
    earlier.contest.first_round is none
      or (later.contest.first_round == earlier.contest.first_round
        and later.contest.pots == earlier.contest.pots)
  })
}

pub fn results_count_the_ballots(before: State, after: State) -> Bool {
  after.cookoffs.all_changes(before.cookoffs, (id, was, now) => {
    all_new_results(was, now, (group, tally) => is_the_count(before, id, group, tally))
  })
}

fn is_the_count(before: State, id: Str, group: Group, tally: Tally) -> Bool {
  current = before.cookoffs.get(id)?.contest else return false
  rankings = before.ballots_for(id, current.draw, group).map(((_, stored)) => {
    stored.read(private_rows.read_as(stored.owner))?.ranking else panic("its owner can read it")
  })

  scratched = current.scratched_from(group)
  struck = rankings.map(it => closed_up(it, scratched))
  current.stage() == group.stage and tally == scoring.tally(current.numbers_left_in(group), struck)
}

pub fn results_take_two_ballots(before: State, after: State) -> Bool {
  after.cookoffs.all_changes(before.cookoffs, (_, was, now) => {
    all_new_results(was, now, (_, tally) => tally.ballot_count >= 2)
  })
}

pub fn places_no_scratched_pot(before: State, after: State) -> Bool {
  after.cookoffs.all_changes(before.cookoffs, (_, was, now) => {
    later = now?.contest else return true
    all_new_results(was, now, (group, tally) => {
      tally.scores.all(score => not later.scratched_from(group).has(score.pot))
    })
  })
}

// Returns whether each result that a change adds passes `test`, and leaves the pots as they were.
fn all_new_results(was: Cookoff?, now: Cookoff?, test: fn(Group, Tally) -> Bool) -> Bool {
  Group.all.all(group => {
    tally = result_of(now, group) else return true
    result_of(was, group) == tally
      or (now?.contest.pots == was?.contest.pots and test(group, tally))
  })
}

fn result_of(cookoff: Cookoff?, group: Group) -> Tally? {
  saved = try cookoff?.contest
  match group {
    :table_a => saved.first_round?.a
    :table_b => saved.first_round?.b
    :final => saved.final
  }
}

// ## Entries

pub fn entries_are_theirs_to_change(before: State, after: State, user_id: Str) -> Bool {
  after.entries.all_changes(before.entries, (key, was, now) => {
    (id, cook_id) = key
    (is_cook, is_host) = (cook_id == user_id, before.cookoffs.get(id)?.host_id == user_id)
    earlier = was else return is_cook
    later = now else return is_cook or is_host
    (later.dish == earlier.dish or is_cook) and (later.table == earlier.table or is_host)
  })
}

pub fn entries_change_in_time(before: State, after: State) -> Bool {
  after.entries.all_changes(before.entries, (key, was, now) => {
    match after.cookoffs.get(key.0)?.contest.stage() {
      some(:entries) => true
      some(:first_round) | some(:final) => was?.table == now?.table
      some(:results) => was == now
      none => now is none
    }
  })
}

// ## Draws

// This also keeps `draw` above 0 for good, once a cookoff has had pots.
pub fn keeps_numbers(before: State, after: State) -> Bool {
  after.cookoffs.all_changes(before.cookoffs, (_, was, now) => {
    earlier = was?.contest else Contest {}
    later = now?.contest else return true
    if later.draw == earlier.draw { return later.pots == earlier.pots or later.pots.is_empty() }
    later.draw > earlier.draw and earlier.pots.is_empty()
  })
}

// A Contest can't hold two pots of one cook, so this pairs the pots and the entries off.
pub fn draws_the_entries(before: State, after: State) -> Bool {
  after.cookoffs.all_changes(before.cookoffs, (id, was, now) => {
    pots = new_pots(was, now) else return true
    are_the_entries(after, id, pots)
  })
}

fn are_the_entries(db: State, id: Str, pots: [Pot]) -> Bool {
  claim result
    == (every pot in pots { db.entries.row((id, pot.cook_id))?.table == pot.table }
      and every key: (Text, Text) {
        if key.0 == id and db.entries.row(key) is not none {
          any pot in pots { pot.cook_id == key.1 }
        }
      })

  pots.all(pot => db.entries.get((id, pot.cook_id))?.table == pot.table)
    and db.entries.all().under(id).keys().all(key => pots.any(pot => pot.cook_id == key.1))
}

pub fn draws_two_halves(before: State, after: State) -> Bool {
  after.cookoffs.all_changes(before.cookoffs, (_, was, now) => {
    pots = new_pots(was, now) else return true
    (at_a, at_b) = (pots.count(pot => pot.table == :a), pots.count(pot => pot.table == :b))
    at_a >= 3 and at_b >= 3 and -1 <= Int(at_a) - at_b <= 1
  })
}

// The pots that a change has just numbered, if it has.
fn new_pots(was: Cookoff?, now: Cookoff?) -> List<Pot>? {
  pots = try now?.contest.pots
  if pots.is_empty() or was?.contest.pots == pots { none } else { pots }
}

// ## Ballots

pub fn ballots_come_in_time(before: State, after: State, reader: Reader) -> Bool {
  all_new_ballots(before, after, reader, (current, ballot) => ballot.group.stage == current.stage())
}

pub fn only_impartial_cooks_rank(before: State, after: State, reader: Reader) -> Bool {
  all_new_ballots(before, after, reader, (current, ballot) => {
    current.pots.any(pot => pot.cook_id == reader.owner) and current.pots.all(pot => {
      pot.cook_id != reader.owner
        or not (current.is_in(pot, ballot.group) or ballot.ranking.has(pot.number))
    })
  })
}

pub fn ballots_place_each_pot_once(before: State, after: State, reader: Reader) -> Bool {
  all_new_ballots(before, after, reader, (current, ballot) => {
    scoring.places_each_once(ballot.ranking, current.numbers_left_in(ballot.group))
  })
}

// Returns whether each ballot that a change saves is the reader's own, is filed under their name
// and its group, and passes `test`.
fn all_new_ballots(
  before: State,
  after: State,
  reader: Reader,
  test: fn(Contest, Ballot) -> Bool,
) -> Bool {
  after.ballots.all_changes(before.ballots, (key, _, now) => {
    stored = now else return true
    (id, draw, group_name, cook_id) = key
    stored.read(reader) is some(ballot)
      and cook_id == reader.owner
      and group_name == ballot.group.name
      and after.cookoffs.get(id) is some(cookoff)
      and draw == cookoff.contest.draw
      and test(cookoff.contest, ballot)
  })
}

// ## Scratches

// Scratches are added and undone one at a time, and none outlasts the pots' numbers.
pub fn keeps_scratches(before: State, after: State) -> Bool {
  after.cookoffs.all_changes(before.cookoffs, (_, was, now) => {
    earlier = was?.contest else Contest {}
    later = now?.contest else return true
    if later.draw != earlier.draw or later.pots != earlier.pots {
      return later.scratches.is_empty()
    }

    if new_scratch(was, now) is some(added) {
      return later.scratches == earlier.scratches + [added]
        and not earlier.scratched_from(added.group).has(added.pot)
    }

    later.scratches == earlier.scratches
      or earlier.scratches.any(
        undone => later.scratches == earlier.scratches.filter(it => it != undone)
      )
  })
}

pub fn scratches_are_theirs_to_make(before: State, after: State, user_id: Str) -> Bool {
  after.cookoffs.all_changes(before.cookoffs, (id, was, now) => {
    all_new_scratches(was, now, (later, scratch) => {
      may_scratch_or_put_back(before, user_id, id, later, scratch)
    })
  })
}

pub fn scratches_come_in_time(before: State, after: State) -> Bool {
  after.cookoffs.all_changes(before.cookoffs, (_, was, now) => {
    all_new_scratches(was, now, (later, scratch) => is_being_ranked(was, later, scratch))
  })
}

pub fn scratches_leave_two_pots(before: State, after: State) -> Bool {
  after.cookoffs.all_changes(before.cookoffs, (_, was, now) => {
    all_new_scratches(was, now, (later, scratch) => {
      later.contest.numbers_left_in(scratch.group).size >= 2
    })
  })
}

// Returns whether any scratch that a change adds passes `test`, with the cookoff that now has it.
fn all_new_scratches(was: Cookoff?, now: Cookoff?, test: fn(Cookoff, Scratch) -> Bool) -> Bool {
  (some(later), some(added)) = (now, new_scratch(was, now)) else return true
  test(later, added)
}

// Given `keeps_scratches`, this is the only scratch that a change can have added.
fn new_scratch(was: Cookoff?, now: Cookoff?) -> Scratch? {
  scratches = try now?.contest.scratches
  if scratches.size > (was?.contest.scratches.size else 0) { scratches.last() } else { none }
}

// The user has to be whoever the scratch is saved as being `by`.
fn may_scratch_or_put_back(
  before: State,
  user_id: Str,
  id: Str,
  cookoff: Cookoff,
  scratch: Scratch,
) -> Bool {
  match scratch.by {
    :cook => cookoff.contest.pots.any(pot => pot.number == scratch.pot and pot.cook_id == user_id)
    :host => cookoff.host_id == user_id and not before.entries.has((id, user_id))
  }
}

// The scratch's group has its pot, and is being ranked both before the change and after it.
fn is_being_ranked(was: Cookoff?, later: Cookoff, scratch: Scratch) -> Bool {
  current = later.contest
  was?.contest.stage() == scratch.group.stage
    and current.stage() == scratch.group.stage
    and current.pots.any(pot => pot.number == scratch.pot and current.is_in(pot, scratch.group))
}

// ## Put-backs

pub fn put_backs_are_theirs_to_make(before: State, after: State, user_id: Str) -> Bool {
  after.cookoffs.all_changes(before.cookoffs, (id, was, now) => {
    all_put_backs(was, now, (later, scratch) => {
      may_scratch_or_put_back(before, user_id, id, later, scratch)
    })
  })
}

pub fn put_backs_come_in_time(before: State, after: State) -> Bool {
  after.cookoffs.all_changes(before.cookoffs, (_, was, now) => {
    all_put_backs(was, now, (later, scratch) => is_being_ranked(was, later, scratch))
  })
}

pub fn put_backs_are_on_every_ballot(before: State, after: State) -> Bool {
  after.cookoffs.all_changes(before.cookoffs, (id, was, now) => {
    all_put_backs(was, now, (later, scratch) => {
      every_ballot_places(after, id, later.contest.draw, scratch)
    })
  })
}

pub fn every_ballot_places(db: State, id: Str, draw: Int, scratch: Scratch) -> Bool {
  db.ballots_for(id, draw, scratch.group).all(((_, stored)) => {
    stored.read(private_rows.read_as(stored.owner)) is some(ballot)
      and ballot.ranking.has(scratch.pot)
  })
}

// Returns whether each scratch that a change undoes passes `test`, with the cookoff that no longer
// has it. A reopen takes the pots away, and puts none back.
fn all_put_backs(was: Cookoff?, now: Cookoff?, test: fn(Cookoff, Scratch) -> Bool) -> Bool {
  (some(earlier), some(later)) = (was, now) else return true
  later.contest.pots != earlier.contest.pots
    or earlier.contest.scratches.all(it => later.contest.scratches.has(it) or test(later, it))
}

// ## Canceling

pub fn ballots_only_go_with_cookoff(before: State, after: State) -> Bool {
  after.ballots.all_changes(before.ballots, (key, _, now) => {
    now is not none or not after.cookoffs.has(key.0)
  })
}

pub fn canceling_leaves_nothing(before: State, after: State) -> Bool {
  after.cookoffs.all_changes(before.cookoffs, (id, _, now) => {
    now is not none or (after.entries.count_under(id) == 0 and after.ballots.count_under(id) == 0)
  })
}
