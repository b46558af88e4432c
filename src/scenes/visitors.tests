// What someone who isn't signed in sees, and whether each screen fits a phone.
import test_tabs { css, open_tab }
import server/scenarios
import ../../share/setup { Setup }
import ../account { sign_in_by_form }
import ../helpers/tables { host_game, start_game }
import ../main { play }

with scenarios, test_tabs

test "a visitor to a game's address sees nothing of it until they've signed in" {
  play(() => {
    table = start_game(["ann", "bo"])
    tab = open_tab("/games/{table.code}")
    expect tab.is_visible("Sign in or create an account, and we'll take you to your game.")
    expect not tab.is_visible("Monday")
    sign_in_by_form(tab, "bo", "a-password")
    expect tab.is_visible("Monday") and tab.count(css(".pin")) == 2
  })
}

test "every screen fits a small phone, even with the longest names" {
  set_time_limit(2m)
  play(() => {
    names: List<Str> = ["Wolfeschlegelsteinhausenberger", "bo", "cy", "di", "ed", "flo"]
    table = start_game(names, Setup.usual("W".repeat(40)))
    (host, visitor) = (table.people[0], open_tab("/", browser: "visitor"))
    tab = host.open_tab("/")
    tab.resize(340, 700)
    for address in [
      "/new",
      "/games/{host_game(host, "W".repeat(40))}",
      "/games/{table.code}",
      "/",
    ] {
      tab.visit(address)
      expect not tab.overflows_horizontally(css("html"))
    }

    table.play_turns(12)
    for address in ["/games/{table.code}", "/"] {
      tab.visit(address)
      expect not tab.overflows_horizontally(css("html"))
    }

    visitor.resize(340, 700)
    expect not visitor.overflows_horizontally(css("html"))
  })
}
