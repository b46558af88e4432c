// A game's code is both its id and its invitation, so it's random, and short enough to read aloud.
import unicode

// This leaves out the letters and digits that look alike.
const alphabet = "ABCDEFGHJKMNPQRSTUVWXYZ23456789"
const code_size = 8

pub fn random() -> Text {
  var code = ""
  for _ in 0..code_size { code.push(alphabet[Random.below(alphabet.size)]) }
  code
}

// Reads a code as someone might type it, or from a link that they've pasted.
pub fn read(typed: Str) -> Text? {
  rest = typed.cut_text("/games/").1 else typed
  segment = rest.cut('/').0.cut('?').0.cut('#').0
  code = unicode.trim(segment).upper_ascii().replace(" ", "").replace("-", "")
  if code.size == code_size and code.bytes.all(byte => alphabet.has(byte)) { code } else { none }
}

expect read(" k7qm-2x9d ") == "K7QM2X9D"
  and read("https://app.example/games/K7QM2X9D") == "K7QM2X9D"

expect read("K7QM2X9") is none and read("K7QM2X9!") is none
