// The longer tests of `State.rules`. Each is about one row as it `was` and as it is `now`, which is
// none before it's added and after it's removed.
import server/private_rows { Reader }
import ./contest { Contest }
import ./state { Ballot, Cookoff, Entry, State }

pub fn keeps_results(was: Cookoff?, now: Cookoff?) -> Bool {
  earlier = was else return true
  if earlier.is_over() { return now == was }
  later = now else return true
  earlier.contest.first_round is none
    or (later.contest.first_round == earlier.contest.first_round
      and later.contest.pots == earlier.contest.pots)
}

pub fn keeps_numbers(was: Cookoff?, now: Cookoff?) -> Bool {
  earlier = was?.contest else return true
  later = now?.contest else return true
  if later.draw == earlier.draw { return later.pots == earlier.pots or later.pots.is_empty() }
  later.draw > earlier.draw and earlier.pots.is_empty()
}

pub fn may_change_entry(
  before: State,
  user_id: Str,
  key: (Text, Text),
  was: Entry?,
  now: Entry?,
) -> Bool {
  (id, cook_id) = key
  (is_cook, is_host) = (cook_id == user_id, before.cookoffs.get(id)?.host_id == user_id)
  earlier = was else return is_cook
  later = now else return is_cook or is_host
  (later.dish == earlier.dish or is_cook) and (later.table == earlier.table or is_host)
}

pub fn entry_changes_in_time(cookoff: Cookoff?, was: Entry?, now: Entry?) -> Bool {
  match cookoff?.contest.stage() {
    some(:entries) => true
    some(:first_round) | some(:final) => was?.table == now?.table
    some(:results) => was == now
    none => now is none
  }
}

// Returns whether each ballot that a change saves is the reader's own, is filed under their name
// and its group, and passes `test`.
pub fn all_new_ballots(
  before: State,
  after: State,
  reader: Reader,
  test: fn(Contest, Ballot) -> Bool,
) -> Bool {
  after.ballots.all_changes(before.ballots, (key, _, now) => {
    stored = now else return true
    (id, draw, group_name, cook_id) = key
    stored.read(reader) is some(ballot)
      and cook_id == reader.owner
      and group_name == ballot.group.name
      and after.cookoffs.get(id) is some(cookoff)
      and draw == cookoff.contest.draw
      and test(cookoff.contest, ballot)
  })
}

pub fn is_impartial_cook(current: Contest, user_id: Str, ballot: Ballot) -> Bool {
  current.pots.any(pot => pot.cook_id == user_id) and current.pots.all(pot => {
    pot.cook_id != user_id
      or not (current.is_in(pot, ballot.group) or ballot.ranking.has(pot.number))
  })
}
