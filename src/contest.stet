// The contest itself: which pots are in which group, who judges them, and what has been decided.
// A cook judges exactly the groups that their own pot isn't in. A scratched pot still belongs to
// its group, so a scratch changes what's ranked, and never who ranks it.
import random
import ../share/terms {
  Group, Phase, Scratcher, Stage, Table, closed_up, finalists_per_table, min_cooks, scratch_notice,
}
import ./scoring { Tally }

pub data Pot { number: Int, cook_id: Text, table: Table }
pub data FirstRound { a: Tally, b: Tally }

// `group` is the one that was being ranked, so a scratched finalist keeps its place at its table.
pub data Scratch { pot: Int, group: Group, by: Scratcher }

// The pots and the results are filled in one after another, so the stage and the finalists needn't
// be saved. `draw` counts the times that the pots have been numbered. Ballots are filed under it,
// so that none can count once its numbers mean other dishes.
pub data Contest {
  draw: Int = 0,
  pots: List<Pot> = [],
  first_round: FirstRound? = none,
  final: Tally? = none,
  scratches: List<Scratch> = [],
} where are_distinct(pots)

// No two pots share a number or a cook.
fn are_distinct(pots: [Pot]) -> Bool {
  claim result == every i in 0..pots.size {
    every j in 0..i {
      pots[i].number != pots[j].number and pots[i].cook_id != pots[j].cook_id
    }
  }

  for index, pot in pots {
    if not pots[..index].all(earlier => are_apart(pot, earlier)) { return false }
  }

  true
}

fn are_apart(one: Pot, other: Pot) -> Bool {
  one.number != other.number and one.cook_id != other.cook_id
}

// Returns why tables of these sizes can't start, or none if they can.
pub fn split_refusal(size_a: Size, size_b: Size) -> Text? {
  // Each table fills its two places in the final, and has someone left to judge it.
  claim (result is none) == (size_a >= 3 and size_b >= 3 and -1 <= size_a - size_b <= 1)

  missing = min_cooks - Int(size_a) - size_b
  if missing > 0 {
    return "It takes {min_cooks} cooks to start, so you need {missing} more."
  }

  if (Int(size_a) - size_b).abs() > 1 {
    return "The tables have {size_a} and {size_b} cooks. Even them out to within one."
  }

  none
}

// Numbers the pots from 1, in an order that says nothing about their cooks or their tables.
pub fn Contest.with_next_draw(self, cooks: [(Text, Table)], seed: u64) -> Contest {
  claim is_permutation(result.pots.map(pot => (pot.cook_id, pot.table)), cooks)
  claim every i in 0..result.pots.size { result.pots[i].number == i + 1 }

  var rng = random.new(seed), order = cooks.list(), pots = List<Pot>()
  rng.shuffle(edit order)
  for index, (cook_id, table) in order { pots.push(Pot { number: index + 1, cook_id, table }) }

  Contest { draw: @draw + 1, pots, scratches: [] }
}

pub fn Contest.without_pots(self) -> Contest { Contest { draw: @draw, scratches: [] } }

pub fn Contest.with_scratch(self, scratch: Scratch) -> Contest {
  // It costs its group one pot at most.
  claim result.numbers_left_in(scratch.group).size >= Int(@numbers_left_in(scratch.group).size) - 1

  scratched = Contest { ..self, scratches: @scratches + [scratch] }
  prove @pots.count(pot => pot.number == scratch.pot) <= 1
  prove every pot in @pots {
    scratched.is_left_in(pot, scratch.group)
      == (@is_left_in(pot, scratch.group) and pot.number != scratch.pot)
  }

  scratched
}

// Ballots are saved as they were handed in, so this gives the pot its old place on each.
pub fn Contest.without_scratch(self, scratch: Scratch) -> Contest {
  Contest { ..self, scratches: @scratches.filter(it => it != scratch) }
}

// No trace is left, so nothing that's sent later can tell of the scratch, or of who made it.
pub proof fn put_back_undoes_a_scratch(current: Contest, scratch: Scratch) {
  require not current.scratches.has(scratch)
  claim current.with_scratch(scratch).without_scratch(scratch) == current
}

// This stays true through a reopen.
pub fn Contest.was_ever_numbered(self) -> Bool { @draw > 0 }

pub fn Contest.stage(self) -> Stage {
  // The rules and the code both call this, so no other claim would notice a mistake in it.
  claim (result == :results) == (@final is not none)
  claim (result == :final) == (@first_round is not none and @final is none)
  claim (result == :entries) == (@pots.is_empty() and @first_round is none and @final is none)

  if @final is not none { return :results }
  if @first_round is not none { return :final }
  if @pots.is_empty() { :entries } else { :first_round }
}

pub fn Contest.phase(self) -> Phase { Phase { draw: @draw, stage: @stage() } }

pub fn Contest.pot_of(self, cook_id: Str) -> Pot? {
  claim match result {
    some(found) => @pots.has(found) and found.cook_id == cook_id
    none => every pot in @pots { pot.cook_id != cook_id }
  }

  @pots.first_where(pot => pot.cook_id == cook_id)
}

pub fn Contest.is_in(self, pot: Pot, group: Group) -> Bool {
  // The rules and the code both call this, so no other claim would notice a mistake in it.
  claim if group == :table_a { result == (pot.table == :a) }
  claim if group == :table_b { result == (pot.table == :b) }
  claim if group == :final {
    result
      == (@first_round is some(round) and any place in 0..2 {
        round.a.scores.get(place)?.pot == pot.number or round.b.scores.get(place)?.pot == pot.number
      })
  }

  match group {
    :table_a => pot.table == :a
    :table_b => pot.table == :b
    :final => @first_round is some(round) and (qualifies(round.a, pot) or qualifies(round.b, pot))
  }
}

fn qualifies(tally: Tally, pot: Pot) -> Bool {
  claim result == (tally.scores.get(0)?.pot == pot.number or tally.scores.get(1)?.pot == pot.number)

  tally.scores.find_where(score => score.pot == pot.number) is some(place)
    and place < finalists_per_table
}

pub proof fn final_has_four_pots_at_most(current: Contest) {
  claim current.pots.count(pot => current.is_in(pot, :final)) <= 4

  round = current.first_round else return
  places = [
    round.a.scores.get(0), round.a.scores.get(1), round.b.scores.get(0), round.b.scores.get(1),
  ]
  proof pigeonhole(
    current.pots.filter(pot => current.is_in(pot, :final)),
    pot => some(pot.number),
    places.map(score => score?.pot),
  )
}

pub fn Contest.pots_in(self, group: Group) -> List<Pot> { @pots.filter(pot => @is_in(pot, group)) }

pub fn Contest.scratches_in(self, group: Group) -> List<Scratch> {
  claim is_permutation(result, @scratches.filter(scratch => scratch.group == group))
  claim every i in 1..result.size { result[i - 1].pot <= result[i].pot }

  @scratches.filter(scratch => scratch.group == group).sorted_by(scratch => scratch.pot)
}

pub fn Contest.scratched_from(self, group: Group) -> List<Int> {
  claim every number: Int {
    result.has(number)
      == any scratch in @scratches { scratch.pot == number and scratch.group == group }
  }

  @scratches_in(group).map(scratch => scratch.pot)
}

pub fn Contest.scratcher_of(self, number: Int) -> Scratcher? {
  claim match result {
    some(by) => any scratch in @scratches { scratch.pot == number and scratch.by == by }
    none => every scratch in @scratches { scratch.pot != number }
  }

  @scratches.first_where(scratch => scratch.pot == number)?.by
}

pub fn Contest.is_left_in(self, pot: Pot, group: Group) -> Bool {
  // The rules and the code both call this, so no other claim would notice a mistake in it.
  claim result == (@is_in(pot, group) and not @scratched_from(group).has(pot.number))

  @is_in(pot, group) and not @scratches.any(it => it.pot == pot.number and it.group == group)
}

pub fn Contest.pots_left_in(self, group: Group) -> List<Pot> {
  @pots.filter(pot => @is_left_in(pot, group))
}

pub fn Contest.numbers_left_in(self, group: Group) -> List<Int> {
  claim every pot in @pots { result.has(pot.number) == @is_left_in(pot, group) }
  claim every number in result {
    any pot in @pots { pot.number == number }
  }

  claim result.size == @pots.count(pot => @is_left_in(pot, group))

  @pots_left_in(group).map(pot => pot.number)
}

// Nobody has to vote again: closed up, a ballot that was in still places each pot that's left once.
// That holds through any scratches, and put-backs of pots that it places.
pub proof fn ballot_outlasts_a_scratch(was: Contest, now: Contest, group: Group, ranking: [Int]) {
  require now.pots == was.pots and now.first_round == was.first_round
  require every scratch in was.scratches {
    now.scratches.has(scratch) or scratch.group != group or ranking.has(scratch.pot)
  }

  require scoring.places_each_once(ranking, was.numbers_left_in(group))
  claim scoring.places_each_once(
    closed_up(ranking, now.scratched_from(group)),
    now.numbers_left_in(group),
  )

  (scratched, earlier, left) =
    (now.scratched_from(group), was.numbers_left_in(group), now.numbers_left_in(group))
  struck = closed_up(ranking, scratched)
  prove every number in left { earlier.has(number) and not scratched.has(number) }
  prove every number in earlier { scratched.has(number) or left.has(number) }
  prove every number in left {
    struck.count(it => it == number) == ranking.count(it => it == number)
  }

  prove every number in struck { ranking.has(number) and not scratched.has(number) }
}

pub fn Contest.judges_of(self, group: Group) -> List<Text> {
  @pots.filter(pot => not @is_in(pot, group)).map(pot => pot.cook_id)
}

// The groups that are being ranked now.
pub fn Contest.open_groups(self) -> List<Group> {
  Group.all.filter(group => group.stage == @stage())
}

// The group in which this pot is being ranked now, or would be if it hadn't been scratched.
pub fn Contest.open_group_of(self, number: Int) -> Group? {
  pot = try @pots.first_where(it => it.number == number)
  @open_groups().first_where(group => @is_in(pot, group))
}

// This is none for a finalist in the final, and for everyone while no round is open.
pub fn Contest.group_to_rank(self, cook_id: Str) -> Group? {
  claim result == match (@stage(), @pot_of(cook_id)) {
    (:first_round, some(pot)) => some(if pot.table == :a { Group.table_b } else { Group.table_a })
    (:final, some(pot)) if not @is_in(pot, :final) => some(Group.final)
    else => none
  }

  own = try @pot_of(cook_id)
  @open_groups().first_where(group => not @is_in(own, group))
}

// Returns why this ballot can't be taken, or none if it can.
pub fn Contest.ballot_refusal(self, cook_id: Str, group: Group, ranking: [Int]) -> Text? {
  claim (result is none)
    == (@pot_of(cook_id) is some(pot)
      and not @is_in(pot, group)
      and group.stage == @stage()
      and scoring.places_each_once(ranking, @numbers_left_in(group)))

  // Whatever the groups are, nobody gets to place their own pot.
  claim if result is none {
    every pot in @pots { pot.cook_id != cook_id or not ranking.has(pot.number) }
  }

  if Int(group.stage) > Int(@stage()) { return "That round hasn't started yet." }
  if group.stage != @stage() {
    return "The host has closed that round, so this ballot wasn't counted."
  }

  own = @pot_of(cook_id) else return "Only the cooks get a ballot."
  if @is_in(own, group) {
    return "You can't rank a group that has your own dish in it."
  }

  if scoring.places_each_once(ranking, @numbers_left_in(group)) { return none }
  named = @scratches.map(scratch => scratch.pot).filter(number => ranking.has(number)).sorted()
  if named.is_empty() { return "Place every pot on your tasting list exactly once." }
  "{scratch_notice(named)} This ballot wasn't counted, so hand it in again with the pots that are left."
}
