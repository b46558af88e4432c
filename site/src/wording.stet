// Small pieces of English.
import ../../share/direction { isolated }

pub table ordinal(rank: Int) -> Text {
  1    => "1st"
  2    => "2nd"
  3    => "3rd"
  else => "{rank}th"
}

// A rider's name, to go into a text. Its number isn't part of the name, and so stays on its right.
pub fn rider_label(name: Str) -> Text {
  (stem, number) = cut_number(name)
  if number is some(digit) { "{isolated(stem)} ({digit})" } else { isolated(stem) }
}

// Riders' names, to go into a text as "ann, bo and cy".
pub fn rider_list(names: [Text]) -> Text {
  labels = names.map(name => rider_label(name))
  if labels.size <= 1 { return labels.join("") }
  "{labels[..labels.size - 1].join(", ")} and {labels[labels.size - 1]}"
}

pub fn winners_text(others: [Text], includes_you: Bool) -> Text {
  if others.is_empty() { return "You win!" }
  if includes_you { return "You share the win with {rider_list(others)}" }
  if others.size == 1 { "{rider_list(others)} wins" } else { "{rider_list(others)} share the win" }
}

pub fn match_winners_text(others: [Text], includes_you: Bool) -> Text {
  if includes_you { return "{rider_list([Text("You")] + others)} win the match!" }
  if others.size == 1 {
    "{rider_list(others)} wins the match"
  } else {
    "{rider_list(others)} win the match"
  }
}

// Cuts "Sam (2)" into "Sam" and 2. A game has too few seats for a number to have two digits.
pub fn cut_number(name: Str) -> (Str, Int?) {
  for number in 2..=9 {
    if name.strip_suffix(" ({number})") is some(stem) { return (stem, number) }
  }

  (name, none)
}

// `ride` is counted from 0.
pub fn ride_of(ride: Int, rides: Int) -> Text { "{ride + 1} of {rides}" }
