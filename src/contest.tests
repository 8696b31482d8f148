// Table A has Ann's pot 1, Cy's 4 and Ed's 5. Table B has Bo's 2, Di's 3 and Flo's 6.
pub fn in_first_round() -> Contest {
  cooks: List<(Text, Table)> = [
    ("ann", :a), ("bo", :b), ("di", :b), ("cy", :a), ("ed", :a), ("flo", :b),
  ]
  Contest {
    pots: List.filled_by(6, i => Pot { number: i + 1, cook_id: cooks[i].0, table: cooks[i].1 }),
  }
}

// Ann and Di have been knocked out.
pub fn in_final() -> Contest {
  first_round = FirstRound {
    a: scoring.tally([1, 4, 5], [[5, 4, 1], [5, 4, 1]]),
    b: scoring.tally([2, 3, 6], [[2, 6, 3], [6, 2, 3]]),
  }

  Contest { ..in_first_round(), first_round }
}

// The same contest, once the cooks of these pots have scratched them.
pub fn without(current: Contest, group: Group, pots: [Int]) -> Contest {
  Contest {
    ..current,
    scratches: current.scratches + pots.map(pot => Scratch { pot, group, by: :cook }),
  }
}

test "it takes six cooks, in two halves" {
  expect split_refusal(0, 0) == "It takes 6 cooks to start, so you need 6 more."
  expect split_refusal(3, 2) == "It takes 6 cooks to start, so you need 1 more."
  expect split_refusal(3, 5) == "The tables have 3 and 5 cooks. Even them out to within one."
  expect split_refusal(each(3, 4), each(3, 4)) is none
}

test "a draw gives each cook one pot at their own table, numbered from 1" (
  tables: List<Table>,
  seed: u64,
) {
  cooks = List.filled_by(tables.size, i => (Text("cook {i}"), tables[i]))
  drawn = Contest {}.with_next_draw(cooks, seed)
  expect drawn.pots.map(pot => pot.number) == List.filled_by(cooks.size, i => Int(i) + 1)
  for (cook_id, table) in cooks { expect drawn.pot_of(cook_id)?.table == table }
}

test "any cook may draw pot 1" {
  cooks = in_first_round().pots.map(pot => (pot.cook_id, pot.table))
  expect Set.of(
    List.filled_by(100, seed => Contest {}.with_next_draw(cooks, u64(seed)).pots[0].cook_id)
  ).size == 6
}

test "in the first round, each cook ranks the other table" {
  contest = in_first_round()
  expect contest.group_to_rank("ann") == :table_b and contest.numbers_left_in(:table_b) == [2, 3, 6]
  expect contest.group_to_rank("bo") == :table_a and contest.numbers_left_in(:table_a) == [1, 4, 5]
  expect contest.group_to_rank("hal") is none
  expect contest.judges_of(:table_a) == ["bo", "di", "flo"]
}

test "the final has the best two from each table, and the rest rank it" {
  contest = in_final()
  expect contest.numbers_left_in(:final) == [2, 4, 5, 6]
  expect contest.judges_of(:final) == ["ann", "di"]
  expect contest.group_to_rank(each("ann", "di")) == :final
  expect contest.group_to_rank(each("bo", "cy", "ed", "flo")) is none
}

test "a ballot that's refused is given the reason" {
  (first, last) = (in_first_round(), in_final())
  own_dish = "You can't rank a group that has your own dish in it."
  expect first.ballot_refusal("ann", :table_b, [6, 2, 3]) is none
  expect first.ballot_refusal("ann", :table_a, [1, 4, 5]) == own_dish
  expect last.ballot_refusal("bo", :final, [2, 4, 5, 6]) == own_dish
  expect first.ballot_refusal("hal", :table_b, [6, 2, 3]) == "Only the cooks get a ballot."
  expect first.ballot_refusal("ann", :final, []) == "That round hasn't started yet."
  expect first.ballot_refusal("ann", :table_b, [1, 2, 3])
    == "Place every pot on your tasting list exactly once."
  expect last.ballot_refusal("ann", :table_b, [6, 2, 3])
    == "The host has closed that round, so this ballot wasn't counted."
}

test "a scratch takes a pot out of one group, and changes nobody's group to rank" {
  (first, last) = (without(in_first_round(), :table_b, [3]), without(in_final(), :final, [5]))
  expect first.numbers_left_in(:table_b) == [2, 6] and first.numbers_left_in(:table_a) == [1, 4, 5]
  expect first.group_to_rank("di") == :table_a and first.judges_of(:table_b) == ["ann", "cy", "ed"]
  expect last.numbers_left_in(:final) == [2, 4, 6] and last.numbers_left_in(:table_a) == [1, 4, 5]
  expect last.group_to_rank("ed") is none and last.judges_of(:final) == ["ann", "di"]
}

test "a ballot that names scratched pots is refused with their numbers" {
  last = without(in_final(), :final, [5, 2])
  again = "This ballot wasn't counted, so hand it in again with the pots that are left."
  expect last.ballot_refusal("ann", :final, [6, 4]) is none
  expect last.ballot_refusal("ann", :final, [6, 5, 4]) == "Pot 5 was scratched. {again}"
  expect last.ballot_refusal("ann", :final, [6, 5, 4, 2]) == "Pots 2 and 5 were scratched. {again}"
  expect last.ballot_refusal("ann", :final, [6])
    == "Place every pot on your tasting list exactly once."
  expect last.ballot_refusal("ed", :final, [6, 4])
    == "You can't rank a group that has your own dish in it."
}
