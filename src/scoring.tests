import random

fn rows(result: Tally) -> List<(Int, Int, Int)> {
  result.scores.map(score => (score.pot, score.total, Int(score.firsts)))
}

test "a ballot has to place every pot exactly once" {
  expect places_each_once([7, 2, 5], [2, 5, 7])
  wrong: List<Ranking> = [[], [7, 2], [7, 2, 2], [7, 2, 5, 5], [7, 2, 9], [7, 2, 5, 9]]
  for ranking in wrong { expect not places_each_once(ranking, [2, 5, 7]) }
}

test "the lowest total wins, even against more first places" {
  result = tally([1, 2, 3, 4], [[1, 4, 2, 3], [1, 4, 3, 2], [4, 2, 3, 1]])
  expect rows(result) == [(4, 5, 1), (1, 6, 2), (2, 9, 0), (3, 10, 0)]
}

test "equal totals are separated by first places, before the pot number" {
  expect rows(tally([1, 5, 9], [[9, 1, 5], [9, 1, 5], [1, 5, 9]]))
    == [(9, 5, 2), (1, 5, 1), (5, 8, 0)]
}

test "equal totals and first places are separated by the lower pot number" {
  expect rows(tally([10, 2, 9], [[10, 2, 9], [9, 2, 10]])) == [(9, 4, 1), (10, 4, 1), (2, 4, 0)]
}

test "a pot never loses to one that every judge liked less" (seed: u32) {
  var rng = random.new(seed)
  pots: List<Int> = [8, 3, 5, 1]
  ballots = List.filled_by(2 + rng.below(3), _ => rng.sample(pots, pots.size))
  order = tally(pots, ballots).scores.map(score => score.pot)
  for place, winner in order {
    for loser in order[place + 1..] {
      expect ballots.any(ballot => ballot.first_where(it => it == winner or it == loser) == winner)
    }
  }
}

test "the order in which pots are listed or ballots arrive makes no difference" (seed: u32) {
  var rng = random.new(seed)
  pots: List<Int> = [8, 3, 5, 1]
  ballots = List.filled_by(rng.below(5), _ => rng.sample(pots, pots.size))
  expect tally(pots, ballots) == tally(rng.sample(pots, pots.size), ballots.reversed())
}
