# The Commuter Coaster

A track-building game for 2 to 6 friends, who all ride the same roller coaster to work. Each wants it crawling as it passes their two secret offices. The host lays out twelve towers and shares a link, and the riders take turns placing climbs, drops and flats while the chart of speeds changes under them. When the track is complete the car makes its ride, the offices are revealed, and the lowest total wins. Robots can fill seats, and an autopilot takes any turn that runs out of time.

It's a web page and its server, written in Stet. [NOTES.md](NOTES.md) has the rules, and what we decided where [SPEC.md](SPEC.md) is silent.

    stet run --watch                    # serves it at http://127.0.0.1:8081, and needs Node 22.15 or later
    stet prove --thorough               # proves the claims
    stet test --thorough --scripts      # runs the tests, some of them in Chromium

It needs no settings to start. Joining takes a code that's mailed to you, and `stet run` prints that mail instead of sending it. A built server does that too if you set SMTP=log, and with no SMTP at all nobody can join. To try it alone, create a game and add a robot.

## How sure we are
**Proved**
- The speed is never below 1. A piece changes the speed at its own tower and at each one after it, and nowhere else. How much each kind of piece does is only tested.
- The track refuses a piece only if its tower is filled or the car would stall. A rider who holds a piece may play it, and gets one that they don't hold only if it's a flat and nothing of theirs fits.
- Whatever a rider holds, they have a move until the track is complete, and the autopilot picks a legal one.
- Given the offices, exactly those with the lowest total are ranked first. Matching the ranks to the riders is only tested.
- Until a track is complete, changing someone else's offices or hand changes nothing in what the server sends for your game, an invitation or your home screen, or in its answer to your move. That leaves out how long an answer takes, and what a rider's own moves give away, including those that the autopilot makes for them.
- No mutation or job lets anyone but the host set up, start or call off a game, or seats a person who didn't ask. None changes a game's towers, settings, riders or deals once it has started, or moves a piece that's been placed.
- No mutation or job places a piece out of turn before that turn's time is up, or one that the mover may not play. Working out whose turn it is, when it ends and which of the pieces played were theirs is only tested.

**Checked at every save**
- A game has 2 to 6 riders when it starts, with one seat each, and no two share an office.

**Only tested**
- That the deal is random, and what's in a hand.
- That strangers see nothing of a game beyond its invitation, and nobody sees an email address.
- That the autopilot moves on time, and how well it plays.
- Rematches, accounts, people acting at once, lost replies, crashes and restarts.
- Everything that the page shows.

## Finding your way
- share/ has the track, the hands and the scoring, which both sides use. Start at share/track.stet.
- src/ is the server. state.stet and rules.stet say what's saved and how it may change, access.stet says who may see and do what, and secrecy.stet has the proofs about secrets.
- site/src/ is the page. game_screen.stet leads to the lobby, the board and the results.
- src/scenes/ has the tests that open the page in a tab for each person.

The page uses Stet's look, sortable list, data table, dialog, toasts, avatars and icons. It leaves out widgets/tooltips, since what a move would do has to show on a touch screen too. The time left for a turn isn't widgets/relative_time, since it goes by the server's clock. Stet has no part for charts.

## Putting it online
Stet's pages are experimental, and `stet doc KNOWN.pages` lists their known bugs. Run `stet accept` after changing a saved type.

For a hosting service, run `stet release --verify --target x86_64-linux-gnu` and then `stet deploy docker`, which adds a Dockerfile and out/backup. Ship everything in out/, and give it these settings. `stet doc DEPLOY BACKUPS` has the rest.
- HOST=0.0.0.0 serves other machines, and PORT is 8080 by default. HOSTS lists the names that people call it by, separated by commas, such as notes.example.com or a router's nas.lan or nas.fritz.box. The server refuses any other, apart from an address or a local name such as localhost.
- STET_BEHIND_PROXY=https says that a proxy in front of it handles TLS. With no proxy, as on a local network, set it to `none`. Passwords and cookies then travel unencrypted.
- DATA is the folder that it saves in, which has to be on a disk that lasts. After the first start, set DATA_THERE=1, so that it won't start empty if that disk is missing. Back it up with `out/backup --from FOLDER --to NEW_FOLDER`, and never with cp.
- SMTP is the mail relay's HOST:PORT, and SMTP_LOGIN is user:password@HOST if it needs a login. MAIL_FROM is the sender's address, and SITE_URL is where a mail's links lead.
