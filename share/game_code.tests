test "any code is read from whatever a browser or a message puts around it" {
  link = each("", "Coming? ") + "https://app.example/games/"
  end = each("", "/") + each("", "?utm_source=chat", "?next=/games/ABCD2345") + each("", "#a/b?c")
  space = each("", " ", "\n", "\u{a0}")
  code = random()
  expect read("{space}{link}{code}{end}{space}") == code
  expect read("{space}{code.lower_ascii()}{space}") == code
  expect read("{link}{code[1..]}{end}") is none
}
