// What the board shows. The deals are random, so these work out their answers from the moves.
import test_tabs { BrowserTab, css }
import server/scenarios { becomes_true, wait }
import ../../share/track { Move }
import ../helpers/screens { charted_speeds, pins, speeds_after, tab_for }
import ../helpers/tables { start_game }
import ../main { play }

with scenarios, test_tabs

test "each rider's board marks their own two offices, and no others" {
  play(() => {
    table = start_game(["ann", "bo", "cy"])
    for seat in 0..3 {
      (tab, offices) = (tab_for(table, seat), table.seen_from(seat).offices)
      expect pins(tab) == [(offices.early, "You"), (offices.late, "You")]
      expect tab.count(css(".lit")) == 2 and tab.count(css(".at-office")) == 2
      expect charted_speeds(tab) == List.filled(12, 5)
    }
  })
}

test "the chart, the rails and the list of pieces follow the other riders' moves" {
  play(() => {
    table = start_game(["ann", "bo"])
    (first, second) = (table.mover(), 1 - table.mover())
    tab = tab_for(table, second)
    climb = Move { place: 2, piece: table.seen_from(first).hand[0] }
    drop = Move { place: 7, piece: table.seen_from(second).hand[7] }
    table.place(climb)
    table.place(drop)
    expect becomes_true(2s, () => charted_speeds(tab) == speeds_after([climb, drop]))
    expect tab.texts(css(".address:nth-child(4) .placed")) == ["−{-climb.piece.change}"]
    expect tab.texts(css(".address:nth-child(9) .placed")) == ["+{drop.piece.change}"]
    expect tab.count(css(".trestle")) == 2 and tab.count(css(".empty-place")) == 10
    expect tab.texts(css(".placed.seat-{second}")) == ["+{drop.piece.change}"]

    // The third tower's rail starts at the level of speed 5, and rises to that of 4 or 3.
    level = if climb.piece == :climb { 191 } else { 159 }
    expect tab.count(css(".laid[d='M260 222C285 222 310 {level} 335 {level}H360']")) == 1

    // The chart's scale runs to 8.
    height = (5 + climb.piece.change) * 100 / 8
    expect (tab.attribute(css(".chart li:nth-child(4) .bar"), "style") else "").contains(
      "{height}%"
    )

    expect tab.texts(css(".turn-log p")) == [
      "You placed a {drop.piece.label.lower_ascii()} at Copy & Paste (8).",
      "{["ann", "bo"][first]} placed a {climb.piece.label.lower_ascii()} at Reply-All Radio (3).",
    ]
    expect tab.texts(css(".turn-number")) == ["2", "1"]
  })
}

test "a turn that was missed is put down to the autopilot" {
  play(() => {
    table = start_game(["ann", "bo"])
    late = table.mover()
    wait(11m)
    expect tab_for(table, late).has_text(css(".turn-log"), "The autopilot, for you, placed a")
  })
}
