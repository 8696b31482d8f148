// Who may see and do what. Queries and mutations get their rows from these functions, and don't
// test the user themselves. A role on the site, such as admin, counts for nothing here.
import calls
import server/backend { User }
import server/private_rows
import ../share/terms { Group, Part, Scratcher, closed_up }
import ./codes
import ./contest { Contest, Scratch }
import ./scoring { Tally }
import ./state { Ballot, Cookoff, Entry, State }

// ## Cookoffs

const not_yours = "That cookoff has been canceled, or you aren't part of it."

// A stranger gets the same answer as for a cookoff that doesn't exist.
pub fn part(db: State, user: User, id: Str) -> Part {
  match (db.cookoffs.get(id)?.host_id == user.id, db.entries.has((id, user.id))) {
    (true, true) => :cooking_host
    (true, false) => :host
    (false, true) => :cook
    (false, false) => fail calls.not_found(not_yours)
  }
}

// A cookoff that the user hosts or cooks in.
pub fn cookoff(db: State, user: User, id: Str) -> Cookoff {
  claim succeeds
    == (db.cookoffs.row(id) is some(saved)
      and (saved.host_id == user.id or db.entries.row((id, user.id)) is not none))

  _ = part(db, user, id)
  db.cookoffs.get(id) else fail calls.not_found(not_yours)
}

// The ids of all of those, newest first.
pub fn cookoff_ids(db: State, user: User) -> List<Text> {
  hosting = db.cookoffs.all_with_key(it => it.host, user.id).keys()
  entered = db.entries.all_with_key(it => it.cook, user.id).keys().map(key => key.0)
  Set.of(hosting + entered).keys().sorted().reversed()
}

pub fn hosted(db: State, user: User, id: Str) -> Cookoff {
  claim succeeds == (db.cookoffs.row(id)?.host_id == user.id)

  found = cookoff(db, user, id)
  if found.host_id != user.id { fail calls.forbidden("Only the host can do that.") }
  found
}

// Whoever has a cookoff's code is invited to it. This gives its id too.
pub fn by_code(db: State, code: Str) -> (Text, Cookoff) {
  db.cookoffs.find(it => it.code, codes.key(code))
    else fail calls.not_found("No cookoff has that code. Check it with your host.")
}

// ## Entries

pub fn own_entry(db: State, user: User, id: Str) -> Entry? { db.entries.get((id, user.id)) }

// A host with no dish is shown whose pot is whose, so mustn't become a judge afterwards.
pub fn is_barred_from_entering(user: User, event: Cookoff) -> Bool {
  event.host_id == user.id and event.contest.was_ever_numbered()
}

// A host who cooks could otherwise move someone between draws, and know their pot by its allergens.
pub fn may_only_even_tables(mover: Part, current: Contest) -> Bool {
  mover == :cooking_host and current.was_ever_numbered()
}

// ## Scratches

// A host who cooks could otherwise remove their rivals.
pub fn may_scratch_any(asker: Part) -> Bool { asker == :host }

// Says as whom the user may scratch this pot or put it back, if they may.
pub fn scratcher(user: User, asker: Part, current: Contest, number: Int) -> Scratcher? {
  if may_scratch_any(asker) { return :host }
  if current.pot_of(user.id)?.number == number { :cook } else { none }
}

// Whether it was the user who scratched this pot from the group, so that it's theirs to put back.
// The rules never give a pot two scratches there, but a proof starts from any rows at all.
pub fn is_own_scratch(
  user: User,
  asker: Part,
  current: Contest,
  group: Group,
  number: Int,
) -> Bool {
  by = scratcher(user, asker, current, number) else return false
  current.scratches.has(Scratch { pot: number, group, by })
    and current.scratches.all(it => it.pot != number or it.group != group or it.by == by)
}

// ## Names

// Someone has to be able to check the labels, but it can't be anyone who judges.
pub fn may_name_pots(viewer: Part) -> Bool { viewer == :host }

// The host has to know whom to wait for. But whoever isn't judging the final has a pot in it.
pub fn may_name_judges(viewer: Part, group: Group) -> Bool {
  viewer == :host or (viewer == :cooking_host and group != :final)
}

// ## Ballots

// A host who cooks could otherwise close a round as soon as their friends had voted.
pub fn must_wait_for_most(closer: Part) -> Bool { closer == :cooking_host }

// The number of ballots that a final will need would tell a cook whether the host has a dish.
pub fn may_see_outlook(viewer: Part) -> Bool { viewer.is_host }

pub fn own_ballot(db: State, user: User, id: Str, draw: Int, group: Group) -> Ballot? {
  claim if result is not none {
    db.ballots.row((id, draw, group.name, user.id))?.owner == user.id
  }

  stored = try db.ballots.get((id, draw, group.name, user.id))
  stored.read(private_rows.read_as(user.id))
}

// This opens other people's ballots, but tells nothing of their order. A ballot only leaves out the
// pots that were scratched when it was handed in.
pub fn is_on_every_ballot(db: State, id: Str, draw: Int, group: Group, number: Int) -> Bool {
  db.ballots_for(id, draw, group).all(((_, stored)) => {
    stored.read(private_rows.read_as(stored.owner))?.ranking.has(number)
      else panic("its owner can read it")
  })
}

// Nothing else reads the order of other people's ballots, and only their sums come out of it.
pub fn count_ballots(db: State, id: Str, current: Contest, group: Group) -> Tally {
  claim result.ballot_count == db.ballots.count_under((id, current.draw, group.name))
  claim every score in result.scores { not current.scratched_from(group).has(score.pot) }

  rankings = db.ballots_for(id, current.draw, group).map(((_, stored)) => {
    stored.read(private_rows.read_as(stored.owner))?.ranking else panic("its owner can read it")
  })

  scratched = current.scratched_from(group)
  scoring.tally(current.numbers_left_in(group), rankings.map(it => closed_up(it, scratched)))
}
