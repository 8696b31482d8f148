// What the server saves, and the rules that it follows. Rows are held in memory, and each change is
// synced to a log on disk before the reply is sent.
import calls
import server/members
import server/private_rows { Private }
import server/saved_state
import server/store
import ../share/details { Details }
import ../share/dish { Dish }
import ../share/terms { Group, Table }
import ./codes
import ./contest { Contest, Pot }
import ./roles { Role }
import ./rules
import ./scoring { Ranking }

// A form shows the message that follows each `where`.
pub type UserName = Text
  where not it.is_blank() and it.char_count() <= 100, "Enter a name of up to 100 characters."

pub data Cookoff { host_id: Text, code: Text, details: Details, contest: Contest = Contest {} }

pub fn Cookoff.takes_entries(self) -> Bool { @contest.stage() == :entries }
pub fn Cookoff.is_over(self) -> Bool { @contest.stage() == :results }

pub fn Cookoff.check_takes_entries(self) {
  if not @takes_entries() {
    fail calls.invalid("The pots have their numbers, so the tables can't change now.")
  }
}

pub fn Cookoff.check_not_over(self) {
  if @is_over() {
    fail calls.invalid("This cookoff is over, so it stays as it is.")
  }
}

pub data CookoffIndexes {
  host: store.Index<Text>,
  host_until_over: store.Index<Text>,
  code: store.Index<Text>,
}

pub CookoffIndexes is store.Indexes<Text, Cookoff> {
  fn add_keys(edit self, _id: Text, cookoff: Cookoff) {
    @host.add(cookoff.host_id)
    if not cookoff.is_over() { @host_until_over.add(cookoff.host_id) }
    @code.add_unique(codes.key(cookoff.code))
  }
}

pub data Entry { dish: Dish, table: Table }

// `table` goes by the cookoff's id and the table's name.
pub data EntryIndexes { cook: store.Index<Text>, table: store.Index<(Text, Text)> }

pub EntryIndexes is store.Indexes<(Text, Text), Entry> {
  fn add_keys(edit self, key: (Text, Text), entry: Entry) {
    @cook.add(key.1)
    @table.add((key.0, entry.table.name))
  }
}

pub data Ballot { group: Group, ranking: Ranking }

pub type State {
  // By user id. Show these to others, and not email addresses.
  pub names: store.Table<Text, UserName> = store.Table(),
  pub cookoffs: store.Table<Text, Cookoff, store.InMemory, CookoffIndexes> = store.Table(),

  // By the cookoff's id and the cook's, so that a cook has one dish in each.
  pub entries: store.Table<(Text, Text), Entry, store.InMemory, EntryIndexes> = store.Table(),

  // By the cookoff's id, its draw, the group's name and the cook's id, so that nobody votes twice.
  pub ballots: store.Table<(Text, Int, Text, Text), Private<Ballot>> = store.Table(),
}

pub State is store.Tables

pub fn State.dish_in(self, id: Str, pot: Pot) -> Dish {
  @entries.get((id, pot.cook_id))?.dish else panic("a cook with a pot can't leave")
}

pub fn State.unfinished_count(self, host_id: Str) -> Int {
  // The rules and the code both call this, so no other claim would notice a mistake in it.
  spec counted = @cookoffs.rows_with(it => it.host_until_over, host_id)
  claim result == min(counted.size(), 1 << 50)
  claim every id: Text {
    counted.has(id)
      == (@cookoffs.row(id) is some(saved)
        and saved.host_id == host_id
        and saved.contest.final is none)
  }

  @cookoffs.count_by(it => it.host_until_over, host_id)
}

pub fn State.cooks_at(self, id: Str, table: Table) -> Int {
  // The rules and the code both call this, so no other claim would notice a mistake in it.
  spec counted = @entries.rows_with(it => it.table, (id, table.name))
  claim result == min(counted.size(), 1 << 50)
  claim every key: (Text, Text) {
    counted.has(key) == (key.0 == id and @entries.row(key)?.table == table)
  }

  @entries.count_by(it => it.table, (id, table.name))
}

// Every ballot that's filed under this cookoff, draw and group, once each, and still unopened.
pub fn State.ballots_for(
  self,
  id: Str,
  draw: Int,
  group: Group,
) -> List<((Text, Int, Text, Text), Private<Ballot>)> {
  spec filed =
    @ballots.entries().filter(((key, _)) => key.0 == id and key.1 == draw and key.2 == group.name)
  claim identical(result, filed)

  found = @ballots.all().under((id, draw, group.name)).to_list()
  prove every (key, _) in found { key.0 == id and key.1 == draw and key.2 == group.name }
  prove every row in found { @ballots.entries().has(row) }
  prove every row in found { filed.has(row) }
  prove every row in filed { found.has(row) }
  proof same_members_sorted(found, filed, (one, other) => one.0 < other.0)
  found
}

pub const database = saved_state.Database<State>.new()

// Users sign in with an email address that they've shown is theirs. Their session is in a cookie.
pub const store_options: saved_state.Options = saved_state.Options {
  members: members.Options {
    token_transport: :cookie,
    names: :confirmed_emails,
    // So that an admin who leaves can be removed by another. Any admin can then demote or disable
    // the rest.
    top_role: Role.admin.rank(),
  },
}

pub State is saved_state.Stored {
  keeps_members = true
  keeps_jobs = true
  staff_role = Role.staff.rank()  // The lowest rank for an export that takes `Staff`.

  // This runs after every change, whichever mutation, job or sign-up made it. If a rule is broken,
  // nothing is saved. rules.stet has each one's condition, and state.tests breaks each on purpose.
  fn rules(before: State, after: State, edit tx: saved_state.Tx) {
    // A new table won't compile until it's listed here, so that you think of its rules.
    State { names: _, cookoffs: _, entries: _, ballots: _ } = after

    // ## Accounts

    only_own_name = rules.only_staff_name_others(before, after, tx.user_id, tx.role)
    tx.guard_rule("only staff can set someone else's name", only_own_name)

    // ## Hosts

    only_host = rules.only_host_runs_cookoff(before, after, tx.user_id)
    kept_only_host = tx.keeps_rule("only its host can run a cookoff", only_host)
    proved require kept_only_host

    host_enters_blind = rules.host_enters_before_first_draw(before, after)
    kept_host_enters_blind =
      tx.keeps_rule("a host only enters before the pots are first numbered", host_enters_blind)
    proved require kept_host_enters_blind

    only_evens_out = rules.cooking_host_only_evens_out(before, after)
    kept_only_evens_out =
      tx.keeps_rule("after a draw, a host who cooks only evens the tables out", only_evens_out)
    proved require kept_only_evens_out

    most_have_voted = rules.cooking_host_waits_for_most(before, after)
    kept_most_have_voted =
      tx.keeps_rule("a host who cooks waits for most of each group's judges", most_have_voted)
    proved require kept_most_have_voted

    // ## Limits

    within_limit = rules.sixty_cooks_at_most(before, after)
    kept_within_limit = tx.keeps_rule("a cookoff has sixty cooks at most", within_limit)
    proved require kept_within_limit

    within_fifty = rules.fifty_unfinished_at_most(before, after)
    kept_within_fifty = tx.keeps_rule("nobody adds to fifty unfinished cookoffs", within_fifty)
    proved require kept_within_fifty

    // ## Results

    results_stand = rules.keeps_results(before, after)
    kept_results_stand =
      tx.keeps_rule("a round's result never changes once it's counted", results_stand)
    proved require kept_results_stand

    results_are_counts = rules.results_count_the_ballots(before, after)
    kept_results_are_counts =
      tx.keeps_rule("a result is the count of its open group's ballots", results_are_counts)
    proved require kept_results_are_counts

    never_one_ballot = rules.results_take_two_ballots(before, after)
    kept_never_one_ballot = tx.keeps_rule("a result takes two ballots or more", never_one_ballot)
    proved require kept_never_one_ballot

    scratched_are_unplaced = rules.places_no_scratched_pot(before, after)
    kept_scratched_are_unplaced =
      tx.keeps_rule("a result gives no scratched pot a place", scratched_are_unplaced)
    proved require kept_scratched_are_unplaced

    // ## Entries

    only_own_dish = rules.entries_are_theirs_to_change(before, after, tx.user_id)
    kept_only_own_dish =
      tx.keeps_rule("a dish is its cook's to change, and a table the host's", only_own_dish)
    proved require kept_only_own_dish

    field_is_fixed = rules.entries_change_in_time(before, after)
    kept_field_is_fixed =
      tx.keeps_rule("nobody enters, leaves or moves while the pots have numbers", field_is_fixed)
    proved require kept_field_is_fixed

    // ## Draws

    numbers_stand = rules.keeps_numbers(before, after)
    kept_numbers_stand = tx.keeps_rule("pots only get other numbers in a new draw", numbers_stand)
    proved require kept_numbers_stand

    pots_are_entries = rules.draws_the_entries(before, after)
    kept_pots_are_entries =
      tx.keeps_rule("a draw gives each entry one pot, at its own table", pots_are_entries)
    proved require kept_pots_are_entries

    two_halves = rules.draws_two_halves(before, after)
    kept_two_halves = tx.keeps_rule("the tables are two halves, of three pots or more", two_halves)
    proved require kept_two_halves

    // ## Ballots

    // This reads only the caller's ballots, so saving anyone else's breaks the next three rules.
    reader = private_rows.read_as(tx.user_id)

    own_and_in_time = rules.ballots_come_in_time(before, after, reader)
    kept_own_and_in_time =
      tx.keeps_rule("a cook hands in their own ballot, while its round is open", own_and_in_time)
    proved require kept_own_and_in_time

    never_own_dish = rules.only_impartial_cooks_rank(before, after, reader)
    kept_never_own_dish =
      tx.keeps_rule("only cooks rank, and never a group with their own dish", never_own_dish)
    proved require kept_never_own_dish

    each_pot_once = rules.ballots_place_each_pot_once(before, after, reader)
    kept_each_pot_once =
      tx.keeps_rule("a ballot places every pot left in its group exactly once", each_pot_once)
    proved require kept_each_pot_once

    // ## Scratches

    scratches_stand = rules.keeps_scratches(before, after)
    kept_scratches_stand = tx.keeps_rule(
      "a pot is scratched once, until it's put back or entries are reopened",
      scratches_stand,
    )
    proved require kept_scratches_stand

    theirs_to_scratch = rules.scratches_are_theirs_to_make(before, after, tx.user_id)
    kept_theirs_to_scratch =
      tx.keeps_rule("only its cook or a host with no dish scratches a pot", theirs_to_scratch)
    proved require kept_theirs_to_scratch

    scratched_in_time = rules.scratches_come_in_time(before, after)
    kept_scratched_in_time =
      tx.keeps_rule("a pot is only scratched while its group is being ranked", scratched_in_time)
    proved require kept_scratched_in_time

    two_pots_stay = rules.scratches_leave_two_pots(before, after)
    kept_two_pots_stay = tx.keeps_rule("a scratch leaves its group two pots", two_pots_stay)
    proved require kept_two_pots_stay

    // ## Put-backs

    theirs_to_put_back = rules.put_backs_are_theirs_to_make(before, after, tx.user_id)
    kept_theirs_to_put_back =
      tx.keeps_rule("only whoever scratched a pot puts it back", theirs_to_put_back)
    proved require kept_theirs_to_put_back

    put_back_in_time = rules.put_backs_come_in_time(before, after)
    kept_put_back_in_time =
      tx.keeps_rule("a pot is only put back while its group is being ranked", put_back_in_time)
    proved require kept_put_back_in_time

    ballots_stay_whole = rules.put_backs_are_on_every_ballot(before, after)
    kept_ballots_stay_whole =
      tx.keeps_rule("a pot is only put back if every ballot places it", ballots_stay_whole)
    proved require kept_ballots_stay_whole

    // ## Canceling

    ballots_stay = rules.ballots_only_go_with_cookoff(before, after)
    kept_ballots_stay = tx.keeps_rule("a ballot is only thrown out with its cookoff", ballots_stay)
    proved require kept_ballots_stay

    nothing_left = rules.canceling_leaves_nothing(before, after)
    kept_nothing_left = tx.keeps_rule("a canceled cookoff leaves no dish or ballot", nothing_left)
    proved require kept_nothing_left
  }
}
