// Turns a group's ballots into its standings. Nothing here knows who cooked or who voted.
import server/store

// Pot numbers, with the best first.
pub type Ranking = List<Int>

// `total` is the sum of the pot's ranks, where 1 is the best, so lower is better. No other module
// can read the two figures, since ballots can be worked out from them.
pub type Score { pub readonly pot: Int, total: Int, firsts: Size }
pub Score is store.Row

// A group's result, with the best pot first.
pub data Tally { scores: List<Score>, ballot_count: Size }

pub fn places_each_once(ranking: [Int], pots: [Int]) -> Bool {
  claim result
    == (every pot in pots { ranking.count(placed => placed == pot) == 1 }
      and every placed in ranking { pots.has(placed) })

  ranking.all(placed => pots.has(placed))
    and pots.all(pot => ranking.count(placed => placed == pot) == 1)
}

pub fn tally(pots: [Int], ballots: [Ranking]) -> Tally {
  // Each pot is listed once, with the sum of its ranks and its number of first places.
  claim is_permutation(result.scores, pots.map(pot => score_of(pot, ballots)))
  claim every i in 0..result.scores.size {
    every j in i + 1..result.scores.size { not beats(result.scores[j], result.scores[i]) }
  }

  claim result.ballot_count == ballots.size

  var scores = pots.map(pot => score_of(pot, ballots))
  scores.sort_by(score => (score.total, -Int(score.firsts), score.pot))
  Tally { scores, ballot_count: ballots.size }
}

// The brief's order. The lower total wins, then more first places, and then the lower pot number.
spec fn beats(one: Score, other: Score) -> Bool {
  if one.total != other.total { return one.total < other.total }
  if one.firsts != other.firsts { return one.firsts > other.firsts }
  one.pot < other.pot
}

fn score_of(pot: Int, ballots: [Ranking]) -> Score {
  claim result.pot == pot
  claim result.total == ballots.sum(ballot => rank_of(pot, ballot))
  claim result.firsts == ballots.count(ballot => rank_of(pot, ballot) == 1)

  Score {
    pot,
    total: ballots.sum(ballot => rank_of(pot, ballot)),
    firsts: ballots.count(ballot => rank_of(pot, ballot) == 1),
  }
}

fn rank_of(pot: Int, ballot: [Int]) -> Int {
  claim 1 <= result <= ballot.size and ballot[result - 1] == pot

  (ballot.find(pot) else panic("a ballot places every pot in its group")) + 1
}
