// A place in a ranking, in words.

pub fn ordinal(place: Int) -> Text {
  suffix = if place % 100 is 11..=13 { "th" } else { suffix_for(place % 10) }
  "{place}{suffix}"
}

table suffix_for(last_digit: Int) -> Str {
  1    => "st"
  2    => "nd"
  3    => "rd"
  else => "th"
}

expect [1, 2, 3, 4, 11, 13, 22, 30].map(ordinal).join(" ") == "1st 2nd 3rd 4th 11th 13th 22nd 30th"
