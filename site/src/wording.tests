test winners_text {
  [], true                  => "You win!"
  ["Bo"], true              => "You share the win with Bo"
  ["Bo"], false             => "Bo wins"
  ["Bo", "Cy", "Di"], false => "Bo, Cy and Di share the win"
}

expect [1, 2, 3, 4, 6].map(rank => ordinal(rank)) == ["1st", "2nd", "3rd", "4th", "6th"]
