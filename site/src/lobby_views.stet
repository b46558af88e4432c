// A game that hasn't started, as its riders see it, and as someone who's invited does.
import browser { window }
import calls
import icons { Icon }
import router
import widgets/dialog
import widgets/toasts
import ../../share/direction { isolated }
import ../../share/rider { max_riders, min_riders }
import ../../share/setup { Setup }
import ../../src/games { Invitation, ShownGame }
import ../../src/lobby
import ../../src/naming { Seat }
import ./rider_badge { RiderBadge }
import ./skyline { Skyline }
import ./wording { rider_label }

pub view Lobby(game: ShownGame) {
  <header>
    <hgroup>
      <h1>{isolated(game.setup.title)}</h1>
      <p>{settings_text(game.setup)}</p>
    </hgroup>
    if game.is_host {
      <a class="button" href="/games/{game.code}/setup">
        <Icon name={icons.pencil}/>"Change the layout"
      </a>
    }
  </header>
  <Skyline towers={game.setup.towers}/>
  <div class="columns">
    <div class="card stack wide">
      <h2>"Riders: {game.seats.size} of {max_riders}"</h2>
      <ul class="list" tabindex="-1">
        for seat in game.seats {
          <SeatRow seat={seat}>
            if game.is_host and not seat.is_host { <RemoveButton code={game.code} seat={seat}/> }
          </SeatRow>
        }
      </ul>
      if game.is_host { <HostButtons game={game}/> } else { <GuestButtons code={game.code}/> }
    </div>
    <ShareCard code={game.code}/>
  </div>
}

pub view InvitationCard(code: Str, invitation: Invitation) {
  <hgroup>
    <h1>{isolated(invitation.title)}</h1>
    if invitation.offer is :open(setup, _) { <p>{settings_text(setup)}</p> }
  </hgroup>
  match invitation.offer {
    :closed(reason) => {
      <p class="alert warning">{reason}</p>
      <p><a href="/">"Go to your games"</a></p>
    }
    :open(setup, seats) => {
      <Skyline towers={setup.towers}/>
      <div class="card stack">
        <header class="row">
          <h2>"{rider_label(invitation.host_name)} has saved you a seat"</h2>
          <button class="primary end" on.click={await Server.lobby.join(code)}>
            "Get on board"
          </button>
        </header>
        <ul class="list">
          for seat in seats { <SeatRow seat={seat}></SeatRow> }
        </ul>
      </div>
    }
  }
}

fn settings_text(setup: Setup) -> Text {
  usual =
    "The car leaves at speed {setup.launch_speed}. Each turn can take {setup.pace.limit_text}."
  if not setup.is_match() { return usual }
  "A match of {setup.rides} rides, and a seat is for all of them. {usual}"
}

view SeatRow(seat: Seat, children: view()) {
  <li>
    <RiderBadge seat={seat}/>
    <div class="seat-name">
      <b>{rider_label(seat.name)}</b>
      if seat.is_mine { <span class="badge">"You"</span> }
      if seat.is_host { <span class="badge">"Host"</span> }
      if seat.rider is :robot(_) { <span class="badge">"Robot"</span> }
    </div>
    children()
  </li>
}

view RemoveButton(code: Str, seat: Seat) {
  fn is_sure() -> Bool {
    if seat.rider is :robot(_) { return true }
    detail = "They won't be able to join this game again."
    await dialog.confirm(
      "Remove {rider_label(seat.name)}?",
      detail,
      accept: "Remove",
      is_destructive: true,
    )
  }

  <button
    class="ghost small"
    aria-label="Remove {rider_label(seat.name)}"
    on.click={if await is_sure() { await Server.lobby.remove_rider(code, seat.rider) }}
  >
    "Remove"
  </button>
}

view HostButtons(game: ShownGame) {
  // allow(unchecked-edit): the host is watching the seats fill, so only an unseen change matters.
  live seen_riders = calls.Seen.of(game.seats.map(seat => seat.rider))

  fn call_off() {
    detail = "It will be deleted for everyone who has joined."
    if await dialog.confirm(
      "Call off this game?",
      detail,
      accept: "Call it off",
      is_destructive: true,
    ) {
      await Server.lobby.call_off(game.code)
      router.push("/")
    }
  }

  if game.seats.size < min_riders {
    <p class="muted">"You need a friend or a robot to ride with."</p>
  }
  <div class="row">
    <button
      class="primary"
      disabled={game.seats.size < min_riders}
      on.click={await Server.lobby.start(game.code, @seen_riders)}
    >
      "Deal and start"
    </button>
    <button
      disabled={game.seats.size >= max_riders}
      on.click={await Server.lobby.add_robot(game.code)}
    >
      <Icon name={icons.bot}/>"Add a robot"
    </button>
    <button class="ghost end" on.click={await call_off()}>"Call off"</button>
  </div>
}

view GuestButtons(code: Str) {
  <div class="row">
    <p class="muted">"You're on board. The game begins here when the host starts it."</p>
    <button class="ghost end" on.click={await Server.lobby.leave(code)}>"Leave"</button>
  </div>
}

view ShareCard(code: Str) {
  fn copy_link() {
    if await Clipboard.write(window.location.href) {
      toasts.show("The link has been copied.", kind: :success)
    } else {
      toasts.show("We couldn't copy it. The link is this page's address.", kind: :warning)
    }
  }

  <div class="card stack">
    <h2>"Invite your friends"</h2>
    <p class="muted">
      "Send them this page's link, or have them enter the code on their home screen."
    </p>
    <p class="ticket"><small>"Admit all"</small><b>{code}</b></p>
    <button on.click={await copy_link()}><Icon name={icons.link}/>"Copy the link"</button>
  </div>
}
