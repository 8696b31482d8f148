// The words and sizes of a cookoff, which both the server and the page use.

pub table Table | label: Str {
  a             | "Table A"
  b             | "Table B"
}

// What someone is to a cookoff.
pub table Part | label: Str            | is_host: Bool {
  cook         | "Cooking"             | false
  host         | "Hosting"             | true
  cooking_host | "Hosting and cooking" | true
}

pub table Stage | label: Str {
  entries       | "Entries"
  first_round   | "First round"
  final         | "Final"
  results       | "Results"
}

// How far a cookoff has got. Reopening entries brings a stage round again, but never with the same
// draw, so a host's decision names the phase that it was made in.
pub data Phase { draw: Int, stage: Stage }

// The pots that are ranked against each other, and the stage in which that happens.
pub table Group | label: Str  | stage: Stage {
  table_a       | "Table A"   | :first_round
  table_b       | "Table B"   | :first_round
  final         | "The final" | :final
}

// Who scratched a pot. A host's own pot counts as scratched by its cook.
pub table Scratcher | label: Str {
  cook              | "Scratched by its cook"
  host              | "Scratched by the host"
}

pub const finalists_per_table = 2
pub const finalist_count = 2 * finalists_per_table

// The result of a single ballot would be that ballot, for everyone to see.
pub const min_ballots = 2

// A scratch has to leave its group something to rank, and a table its finalists.
pub const min_pots = 2

// This leaves the final enough judges.
pub const min_cooks = finalist_count + min_ballots

// Each cook then has thirty pots to taste.
pub const max_cooks = 60

// Takes the scratched pots out of a ranking, so that those below them move up.
pub fn closed_up(ranking: [Int], scratched: [Int]) -> List<Int> {
  // The rules and the code both call this, so no other claim would notice a mistake in it.
  claim result.size == ranking.size - ranking.count(number => scratched.has(number))
  claim every i in 0..ranking.size {
    scratched.has(ranking[i])
      or result.get(i - ranking[..i].count(above => scratched.has(above))) == ranking[i]
  }

  ranking.filter(number => not scratched.has(number))
}

pub fn scratch_notice(numbers: [Int]) -> Text {
  last = numbers.last() else return "No pot was scratched."
  others = numbers[..numbers.size - 1].map(number => Text("{number}")).join(", ")
  if others.is_empty() {
    "Pot {last} was scratched."
  } else {
    "Pots {others} and {last} were scratched."
  }
}

pub const why_host_is_barred = "You can't enter a dish, since the pots have been numbered, and a host may have seen whose is whose."

// Whether moving one cook between tables of these sizes brings them closer.
pub fn evens_out(from_size: Int, to_size: Int) -> Bool { from_size >= to_size + 2 }

pub const why_moves_are_limited = "You have a dish in this and the pots have had numbers, so moving a cook could show you which pot is theirs. You can't shuffle, and can only move a cook from a table that has at least two more than the other."
