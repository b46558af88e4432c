test isolated {
  "Zoë 🎢 日本"        => "Zoë 🎢 日本"
  "bo\u{202E}"         => "bo"
  "\u{2069}bo\u{202E}" => "bo"
  "דנה"                => "\u{2068}דנה\u{2069}"
  "דנה's commute"      => "\u{2066}דנה's commute\u{2069}"
  "ד\u{2029}ה\u{2067}" => "\u{2068}ד ה\u{2069}"
}
