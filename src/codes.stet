// The codes that let a cook into a cookoff, such as K7QM-2X9D.

// These get read aloud and copied by hand, so the characters that look alike are left out.
const alphabet = "ABCDEFGHJKMNPQRSTUVWXYZ23456789"

pub fn new() -> Text {
  var code = ""
  for position in 0..8 {
    if position == 4 { code.push('-') }
    code.push(alphabet[Random.below(alphabet.size)])
  }

  code
}

// Codes are looked up by this, so that their case, spaces and hyphen don't matter.
pub fn key(code: Str) -> Text { code.upper_ascii().replace("-", "").replace(" ", "") }
