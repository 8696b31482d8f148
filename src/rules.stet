// The longer tests of `State.rules`. Each is about one row as it `was` and as it is `now`, which is
// none before it's added and after it's removed.
import ./state { Cookoff, Entry, State }

pub fn may_change_entry(
  before: State,
  user_id: Str,
  key: (Text, Text),
  was: Entry?,
  now: Entry?,
) -> Bool {
  (id, cook_id) = key
  (is_cook, is_host) = (cook_id == user_id, before.cookoffs.get(id)?.host_id == user_id)
  earlier = was else return is_cook
  later = now else return is_cook or is_host
  (later.dish == earlier.dish or is_cook) and (later.table == earlier.table or is_host)
}

pub fn entry_changes_in_time(cookoff: Cookoff?, was: Entry?, now: Entry?) -> Bool {
  match cookoff?.contest.stage() {
    some(:entries) => true
    some(:first_round) | some(:final) => was?.table == now?.table
    some(:results) => was == now
    none => now is none
  }
}
