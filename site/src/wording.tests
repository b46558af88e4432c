test winners_text {
  [], true                  => "You win!"
  ["Bo"], true              => "You share the win with Bo"
  ["Bo"], false             => "Bo wins"
  ["Bo", "Cy", "Di"], false => "Bo, Cy and Di share the win"
}

test match_winners_text {
  [], true            => "You win the match!"
  ["Bo", "Cy"], true  => "You, Bo and Cy win the match!"
  ["Bo"], false       => "Bo wins the match"
  ["Bo", "Cy"], false => "Bo and Cy win the match"
}

expect [1, 2, 3, 4, 6].map(rank => ordinal(rank)) == ["1st", "2nd", "3rd", "4th", "6th"]

test cut_number {
  "Sam"         => ("Sam", none)
  "Sam (7)"     => ("Sam", some(7))
  "Sam (2) (3)" => ("Sam (2)", some(3))
  "Sam (2) Jr"  => ("Sam (2) Jr", none)
  "Sam (work)"  => ("Sam (work)", none)
}
