// A game's code is both its id and its invitation, so it's random, and short enough to read aloud.

// This leaves out the letters and digits that look alike.
const alphabet = "ABCDEFGHJKMNPQRSTUVWXYZ23456789"
const code_size = 8

pub fn random() -> Text {
  var code = ""
  for _ in 0..code_size { code.push(alphabet[Random.below(alphabet.size)]) }
  code
}
