// Filling a game's seats, with a tab for each person.
import test_tabs { BrowserTab, css, open_tab }
import server/scenarios { becomes_true, wait }
import ../account { join_by_form, joined }
import ../helpers/screens { seat_names, tab_for }
import ../helpers/tables { host_game, open_lobby, shown, start_call }
import ../main { play }

with scenarios, test_tabs

test "a newcomer follows the host's link, makes an account and gets on board" {
  play(() => {
    ann = joined("ann")
    code = host_game(ann)
    host = ann.open_tab("/games/{code}")
    expect host.is_disabled("Deal and start") and host.is_visible(code)
    host.click("Copy the link")
    expect (host.copied() else "").ends_with("/games/{code}")

    guest = open_tab("/games/{code}")
    join_by_form(guest, "bo")
    expect guest.is_visible("ann has saved you a seat") and seat_names(guest) == ["ann"]
    guest.click("Get on board")
    expect becomes_true(2s, () => seat_names(host) == ["ann", "bo"])
    expect host.is_visible("Riders: 2 of 6") and host.is_enabled("Deal and start")
    for button in ["Deal and start", "Add a robot", "Change the layout", "Call off"] {
      expect host.is_visible(button) and not guest.is_visible(button)
    }

    guest.click("Leave")
    expect becomes_true(2s, () => seat_names(host) == ["ann"])
  })
}

test "the host fills the seats with robots, and removes a person after being asked" {
  play(() => {
    table = open_lobby([joined("ann"), joined("bo")])
    (host, guest) = (tab_for(table, 0), tab_for(table, 1))
    for _ in 0..4 {
      host.click("Add a robot")
      wait(1s)
    }

    expect host.is_disabled("Add a robot")
    host.click("Remove Pager")
    host.click("Remove bo")
    host.click(css("dialog button", text: "Remove"))
    expect seat_names(host) == ["ann", "Stapler", "Toner", "Fax"]
    expect becomes_true(2s, () => guest.is_visible("The host has removed you from this game."))
  })
}

test "a full game's invitation opens when a robot is removed, and that robot is the next added" {
  play(() => {
    table = open_lobby([joined("ann")], robots: 5)
    (ann, bo) = (tab_for(table, 0), joined("bo").open_tab("/games/{table.code}"))
    expect bo.texts(css("h1")) == ["Monday"] and bo.is_visible("Every seat in this game is taken.")
    expect bo.count(css(".skyline")) == 0 and seat_names(bo) == []

    ann.click("Remove Toner")
    expect becomes_true(2s, () => bo.is_visible("ann has saved you a seat"))
    expect bo.is_enabled("Get on board") and bo.count(css(".skyline li")) == 12
    expect seat_names(bo) == ["ann", "Stapler", "Pager", "Fax", "Rolodex"]

    wait(1s)
    ann.click("Add a robot")
    expect seat_names(ann) == ["ann", "Stapler", "Pager", "Fax", "Rolodex", "Toner"]
  })
}

test "the riders see the host's changes, and are told if the game is called off" {
  play(() => {
    table = open_lobby([joined("ann"), joined("bo")])
    (host, guest) = (tab_for(table, 0), tab_for(table, 1))
    host.click("Change the layout")
    host.type("Name of tower 2", "Bo's Bakery")
    host.type("Launch speed", "8")
    host.click("Save")
    settings = "The car leaves at speed 8. Each turn can take 10 minutes."
    expect becomes_true(2s, () => guest.is_visible(settings))
    expect guest.texts(css(".skyline span"))[..3]
      == ["Overtime Clock", "Bo's Bakery", "Reply-All Radio"]

    host.click("Call off")
    host.click("Call it off")
    expect host.address() == "/"
    expect becomes_true(2s, () => guest.has_text(css("h1"), "It may have been called off."))
  })
}

test "someone whose press arrives after the start is told that they've missed it" {
  play(() => {
    ann = joined("ann")
    code = open_lobby([ann], robots: 1).code
    late = joined("bo").open_tab("/games/{code}")
    late.set_network(:late_request(1s))
    late.click("Get on board")
    ann.send(start_call(ann, code))
    expect becomes_true(
      5s,
      () => late.is_visible(css(".alert", text: "This game has already left the station.")),
    )
    expect shown(ann, code).seats.size == 2
  })
}
