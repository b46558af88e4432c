// A hidden tab shows only its title, so that has to keep up with the game.
import test_tabs
import server/scenarios { wait }
import ../account { joined }
import ../helpers/screens { tab_for }
import ../helpers/tables { open_lobby }
import ../main { play }

with scenarios, test_tabs

test "whenever a tab is hidden, its title says Your turn on just its rider's turns" {
  set_time_limit(5m)
  play(() => {
    table = open_lobby([joined("ann"), joined("bo")])
    tabs = [tab_for(table, 0), tab_for(table, 1)]

    // Step 0 is the start, and each of the others places a piece.
    hidden_from = each(0, 1, 2, 12)
    for step in 0..=12 {
      if step == hidden_from {
        for tab in tabs { tab.hide() }
      }

      if step == 0 { table.start() } else { table.play_turns(1) }
      wait(20s)
      for seat, tab in tabs {
        is_own_turn = step < 12 and table.mover() == seat
        expect tab.title() == if is_own_turn { "Your turn · Monday" } else { "Monday" }
      }
    }
  })
}
