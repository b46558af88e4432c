// Gives each rider of a game a name of their own.
import unicode
import ../share/rider { Robot }
import ./referee

// `earlier` has the names that are shown for the seats before this person's.
pub fn first_free(own: Str, earlier: [Text]) -> Text {
  claim referee.is_own_or_numbered(own, earlier, result)

  if not is_taken(own, earlier) { return own }
  var number = 2
  loop {
    // A page shows two spaces as one, so "Sam  (2)" would pass for another's "Sam (2)".
    name: Text = "{unicode.trim(own)} ({number})"
    if not is_taken(name, earlier) { return name }
    number += 1
  }
}

// A robot's name is taken even if it isn't riding, so adding one never renames a person.
fn is_taken(name: Str, earlier: [Text]) -> Bool {
  claim result == referee.is_taken(name, earlier)

  key = folded(name)
  key == folded("You")
    or Robot.all.any(robot => key == folded(robot.label))
    or earlier.any(other => key == folded(other))
}

// This isn't `unicode.name_key`, which also ignores how an accent was typed.
fn folded(name: Str) -> Text { unicode.fold_full(unicode.trim(name)) }
