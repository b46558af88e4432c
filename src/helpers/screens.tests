// Opens a game's screen, reads it and presses things on it.
import test_tabs { BrowserTab, css }
import ../../share/track { Move }
import ./tables { Table }

pub fn tab_for(table: Table, seat: Int) -> BrowserTab {
  table.people[seat].open_tab("/games/{table.code}")
}

pub fn seat_names(tab: BrowserTab) -> List<Text> { tab.texts(css(".seat-name b")) }

pub fn shows_ride(tab: BrowserTab, text: Str) -> Bool { tab.texts(css(".caption b")) == [text] }

pub fn charted_speeds(tab: BrowserTab) -> List<Int> {
  tab.texts(css(".reading b")).map(text => text.to_int() else panic("that isn't a speed"))
}

// The speeds that these moves give to a car that leaves at 5. This is the tests' own model, so it
// mustn't call Track.
pub fn speeds_after(moves: [Move]) -> List<Int> {
  var speeds = List.filled(12, 5)
  for move in moves {
    for place in move.place..12 { speeds[place] += move.piece.change }
  }

  speeds
}

// Returns each pin's place and its label.
pub fn pins(tab: BrowserTab) -> List<(Int, Text)> {
  var found = List<(Int, Text)>()
  for place in 0..12 {
    for label in tab.texts(css("[data-tower='{place + 1}'] .pin")) { found.push((place, label)) }
  }

  found
}

pub fn tower_button(place: Int) -> Text { css(".tower-buttons button:nth-of-type({place + 1})") }

pub fn pick(tab: BrowserTab, move: Move) {
  tab.click(move.piece.label)
  tab.click(tower_button(move.place))
}
