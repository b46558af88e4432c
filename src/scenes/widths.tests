// The tables of results, on screens of every width.
import test_tabs { BrowserTab, css }
import server/scenarios
import ../../share/setup { Setup, Tower }
import ../helpers/rides { play_longest_match }
import ../helpers/screens { tab_for }
import ../helpers/tables { match_of, start_game }
import ../main { play }

with scenarios, test_tabs

// Nothing scrolls sideways, and every cell is on the screen with none of its text cut off.
fn shows_whole_tables(tab: BrowserTab, width: Int) -> Bool {
  tab.resize(width, 800)
  not tab.overflows_horizontally(css("html, .data-table, td, .scoreboard th"))
    and tab.bounding_boxes(css("td")).all(box => box.x >= 0.0 and box.x + box.width <= F64(width))
}

test "a tablet shows both totals of a game of two" {
  set_time_limit(2m)
  play(() => {
    table = start_game(["ann", "bo"])
    table.play_turns(12)
    tab = tab_for(table, 0)
    for width in [800, 820, 834, 844] {
      expect shows_whole_tables(tab, width) and tab.texts(css(".standings .total")).size == 2
    }
  })
}

fn with_names(title: Str, tower_name: Str) -> Setup {
  Setup {
    ..match_of(6),
    title,
    towers: match_of(6).towers.map(tower => Tower { ..tower, name: tower_name }),
  }
}

test "a match with long names shows every ride, place and total" {
  set_time_limit(3m)
  name = "Alexandria Montgomery-Whitlock"
  setup = with_names("Monday morning with the accounts team", "The Old Water Cooler")
  play_longest_match([name, "bo", "cy", "di", "ed", "flo"], setup: setup, table => {
    (result, home) = (tab_for(table, 0), table.people[0].open_tab("/"))
    for width in [320, 390, 768, 820, 900, 1024, 1280, 1920] {
      expect shows_whole_tables(result, width) and shows_whole_tables(home, width)
      expect result.texts(css(".scoreboard th")).last() == "Ride 6"
      expect result.texts(css(".standings .rider b"))[0] == name
      expect not result.overflows_horizontally(css(".standings .rider, .standings .rider b"))
      expect result.texts(css(".standings .total")) == ["17", "19", "21", "23", "25", "27"]
      expect home.texts(css("tr:last-child td"))[2..] == [name, "1st of 6", "17"]
    }
  })
}

// A name with no spaces is the hardest to wrap, and a win that all six share lists all their names.
test "every table shows all of its columns at every width, whatever the names" {
  set_time_limit(5m)
  setup = with_names("W".repeat(40), "W".repeat(20))
  name = "W".repeat(30)
  play_longest_match(List.filled(6, name[..]), setup: setup, are_level: true, table => {
    tab = table.people[5].open_tab(each("/games/{table.code}", "/"))

    // A layout is tightest where it takes over, which is at a whole rem or a pixel past one.
    for width in 320..=1920 by 16 {
      expect shows_whole_tables(tab, width) and shows_whole_tables(tab, width + 1)
    }
  })
}
