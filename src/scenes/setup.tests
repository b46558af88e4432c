// The host's form, through the page.
import test_tabs { BrowserTab, css }
import server/scenarios { TestClient, becomes_true, wait }
import ../../share/setup { Setup }
import ../account { joined }
import ../helpers/tables { host_game, shown }
import ../home
import ../main { play }

with scenarios, test_tabs

fn only_setup(host: TestClient) -> Setup {
  games = host.send(Server.home.open_games())
  expect games.size == 1
  shown(host, games[0].code).setup
}

fn tower_names(tab: BrowserTab) -> List<Text> {
  List.filled_by(12, place => tab.value("Name of tower {place + 1}"))
}

test "the host names, orders and launches a commute" {
  play(() => {
    ann = joined("ann")
    tab = ann.open_tab("/")
    tab.click("New game")
    expect tab.value("Name of the game") == "ann's commute" and tab.value("Number of rides") == "1"
    tab.type("Name of the game", "Friday")
    tab.type("Launch speed", "7")
    tab.type("Time for each turn", "Rush hour: 90 seconds")
    tab.type("Name of tower 1", "Big Ben")
    for key in ["space", "right", "right", "space"] { tab.press_in("Move Overtime Clock", key) }
    expect tower_names(tab)[..3] == ["Ladder & Rung", "Reply-All Radio", "Big Ben"]
    tab.click("Create game")

    saved = only_setup(ann)
    expect (saved.title, saved.launch_speed) == ("Friday", 7) and saved.pace == :rush_hour
    expect saved.towers[2].name == "Big Ben" and saved.towers[2].building == :clock
  })
}

test "the host chooses the rides, and the lobby and the invitation say how many" {
  play(() => {
    ann = joined("ann")
    tab = ann.open_tab("/new")
    expect tab.has_text(css("form"), "One for each rider is fairest.")
    expect tab.count(css("[aria-label='Number of rides'] option")) == 6
    tab.type("Number of rides", "3 rides")
    tab.click("Create game")
    expect only_setup(ann).rides == 3

    usual = "The car leaves at speed 5. Each turn can take 10 minutes."
    invitation = joined("bo").open_tab(tab.address())
    for screen in [tab, invitation] {
      expect screen.is_visible("A match of 3 rides, and a seat is for all of them. {usual}")
    }

    tab.click("Change the layout")
    tab.type("Number of rides", "1 ride")
    tab.click("Save")
    expect tab.is_visible(usual) and becomes_true(2s, () => invitation.is_visible(usual))
  })
}

test "a shuffled row is saved as it's shown, and once, whatever the network does" {
  play(() => {
    ann = joined("ann")
    tab = ann.open_tab("/new")
    usual = tower_names(tab)
    tab.click("Shuffle")
    shuffled = tower_names(tab)
    expect shuffled != usual and shuffled.sorted() == usual.sorted()
    tab.set_network(each(:ok, :lost_request(1), :lost_reply(1)))
    tab.click("Create game")
    wait(45s)
    expect only_setup(ann).towers.map(tower => tower.name) == shuffled
  })
}

test "a tower's name can't be blank or too long, and the rest of the form stays" {
  play(() => {
    tab = joined("ann").open_tab("/new")
    tab.type("Name of the game", "Friday")
    tab.type("Name of tower 5", each(" ", "The Very Tall Tower of Meetings"))
    tab.click("Create game")
    expect tab.has_text(css("form"), "Name the tower, in up to 20 characters.")
    expect tab.value("Name of the game") == "Friday"
  })
}

test "a reload keeps a row that has been renamed and reordered" {
  play(() => {
    tab = joined("ann").open_tab("/new")
    tab.type("Name of tower 1", "Big Ben")
    for key in ["space", "right", "right", "space"] { tab.press_in("Move Overtime Clock", key) }
    wait(2s)
    tab.reload()
    expect tower_names(tab)[..3] == ["Ladder & Rung", "Reply-All Radio", "Big Ben"]
  })
}

fn form_values(tab: BrowserTab) -> List<Text> {
  settings = ["Name of the game", "Launch speed", "Time for each turn", "Number of rides"]
  settings.map(label => tab.value(label)) + tower_names(tab)
}

fn change_everything(tab: BrowserTab) {
  tab.type("Name of the game", "Friday")
  tab.type("Launch speed", "7")
  tab.type("Time for each turn", "Rush hour: 90 seconds")
  tab.type("Number of rides", "4 rides")
  tab.type("Name of tower 1", "Big Ben")
  tab.click("Shuffle")
  wait(2s)
}

type Detour = reload | link_and_back | link_and_address

test "either form keeps all that the host has done, however they leave it and come back" {
  set_time_limit(5m)
  play(() => {
    ann = joined("ann")
    code = host_game(ann)
    (address, button) = each<(Text, Text)>(("/new", "Create game"), ("/games/{code}/setup", "Save"))
    tab = ann.open_tab(address)
    change_everything(tab)
    (made, names) = (form_values(tab), tower_names(tab))
    detour = each<Detour>(:reload, :link_and_back, :link_and_address)
    if detour != :reload { tab.click("Your account") }
    match detour {
      :reload => tab.reload()
      :link_and_back => tab.back()
      :link_and_address => tab.visit(address)
    }

    expect form_values(tab) == made
    tab.click(button)
    saved = shown(ann, tab.address().replace("/games/", "")).setup
    expect saved.title == "Friday" and saved.towers.map(tower => tower.name) == names
  })
}

test "what the host has canceled or saved doesn't come back in the form" {
  set_time_limit(5m)
  play(() => {
    ann = joined("ann")
    (address, button) = each<(Text, Text)>(
      ("/new", "Cancel"),
      ("/new", "Create game"),
      ("/games/{host_game(ann)}/setup", "Cancel"),
    )

    tab = ann.open_tab(address)
    fresh = form_values(tab)
    change_everything(tab)
    tab.click(button)
    tab.visit(address)
    expect form_values(tab) == fresh
  })
}

test "a name that has changed on another device can't turn the question about it backwards" {
  play(() => {
    ann = joined("ann")
    code = host_game(ann)
    (desk, phone) =
      (ann.open_tab("/games/{code}/setup"), ann.open_tab("/games/{code}/setup", browser: "phone"))
    field = each("Name of the game", "Name of tower 1")
    desk.type(field, "Tue")
    phone.type(field, "Mon\u{202E}")
    phone.click("Save")
    wait(2s)
    desk.click("Save")
    expect desk.has_text(css("form"), "This changed to “Mon” while you were editing.")
    expect not desk.has_text(css("form"), "\u{202E}")
    desk.click("Keep mine")
    desk.click("Save")
    expect desk.address() == "/games/{code}" and desk.is_visible("Tue")
  })
}
