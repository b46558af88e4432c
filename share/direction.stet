// Keeps a name from changing the direction of the words and figures round it. A <bdi> isn't enough,
// since a name can end that early, and a title or a refusal can't have one.

// Returns a name as it has to go into any text that's shown. Most names come back as they are.
pub fn isolated(name: Str) -> Text {
  plain = without_controls(name)
  if not plain.chars.any(is_right_to_left) { return plain }

  // A name that's partly English, as a rider's usual name for a game is, runs the way the page
  // does. Any other runs the way that its first letter does.
  has_english = plain.bytes.any(byte => byte is 'a'..='z' | 'A'..='Z')
  if has_english { "\u{2066}{plain}\u{2069}" } else { "\u{2068}{plain}\u{2069}" }
}

// Drops the characters that begin or end a run of one direction. One that ends a paragraph would
// end such a run too, so it becomes a space.
pub fn without_controls(name: Str) -> Text {
  var plain = ""
  for c in name.chars {
    match c {
      '\u{202A}'..='\u{202E}' | '\u{2066}'..='\u{2069}' => {}
      '\n' | '\r' | '\u{1C}'..='\u{1E}' | '\u{85}' | '\u{2029}' => plain.push(' ')
      else => plain.push_char(c)
    }
  }

  plain
}

// These are the right-to-left mark, and the blocks that Unicode keeps for right-to-left scripts.
fn is_right_to_left(c: Char) -> Bool {
  c is '\u{200F}' | '\u{590}'..='\u{8FF}' | '\u{FB1D}'..='\u{FDFF}' | '\u{FE70}'..='\u{FEFF}'
    | '\u{10800}'..='\u{10FFF}' | '\u{1E800}'..='\u{1EFFF}'
}
