import unicode
import server/backend { fake_user }
import ../share/setup { Setup }
import ./state { State }

// Ann, who is looking, has no seat.
fn names_shown(called: [Str], robots_before: [Bool] = []) -> List<Text> {
  var db = State {}, riders = List<Rider>()
  for number, name in called {
    if robots_before.get(number) == true { riders.push(:robot(Robot.all[number])) }
    db.names.put("{number}", name)
    riders.push(:person("{number}"))
  }

  game = Game { ..Game(Setup.usual("Monday"), "0", Moment.epoch()), riders }
  seats(db.names, fake_user("ann"), game).map(seat => seat.name)
}

test "a number is skipped or added to if someone has it in their own name" {
  expect names_shown(["Sam", "Sam (2)", "Sam"]) == ["Sam", "Sam (2)", "Sam (3)"]
  expect names_shown(["Sam", "Sam", "Sam (2)"]) == ["Sam", "Sam (2)", "Sam (2) (2)"]
}

test "capitals and spaces at the ends don't make a name different, and other look-alikes do" {
  expect names_shown(["Sam", " SAM ", "sam\u{a0}"]) == ["Sam", "SAM (2)", "sam (3)"]
  expect names_shown(["Strauß", "STRAUSS"]) == ["Strauß", "STRAUSS (2)"]
  look_alikes: List<Text> = ["Zoë", "Zoe\u{308}", "Z0ë", "Z oë"]
  expect names_shown(look_alikes.map(name => name[..])) == look_alikes
}

table Word | text: Str {
  sam      | "sam"
  sam_2    | "sam (2)"
  sam_3    | "sam (3)"
  sam_2_2  | "sam (2) (2)"
  zoe      | "zoë"
  you      | "you"
  you_2    | "you (2)"
  stapler  | "stapler"
  pager    | "pager"
  toner    | "toner"
  fax      | "fax"
  rolodex  | "rolodex"
}

table Gap  | text: Str {
  nothing  | ""
  space    | " "
  no_break | "\u{a0}"
}

data Person { word: Word, is_in_capitals: Bool, before: Gap, after: Gap, follows_robot: Bool }

// This works out its answers from each name's word, so it needs no rule for comparing them.
test "each rider gets the first name that's free, whoever sits where" (drawn: List<Person>) {
  var typed = List<Text>(), robots_before = List<Bool>(), expected = List<Text>()
  var taken: List<Text> = ["you", "stapler", "pager", "toner", "fax", "rolodex"]
  for number, person in drawn {
    if expected.size == 6 { break }
    robots_before.push(person.follows_robot and expected.size < 5)
    if robots_before[number] { expected.push(Robot.all[number].label) }

    word = person.word.text
    spelling = if person.is_in_capitals { unicode.upper(word) } else { Text(word) }
    typed.push("{person.before.text}{spelling}{person.after.text}")
    endings: List<Text> = ["", " (2)", " (3)", " (4)", " (5)", " (6)", " (7)"]
    ending = endings.first_where(it => not taken.has("{word}{it}")) else panic("one is free")
    taken.push("{word}{ending}")
    expected.push(if ending == "" { copy typed[number] } else { "{spelling}{ending}" })
  }

  expect names_shown(typed.map(name => name[..]), robots_before: robots_before) == expected
}
