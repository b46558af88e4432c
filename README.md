# The Commuter Coaster

This is a track-building game for 2 to 6 friends, each in their own browser. Everyone rides the same roller coaster to work, and wants it crawling as it passes their two secret offices.

The host lays out twelve towers and shares a link. The riders then take turns to place a piece from their hand at any empty tower. From that tower on, a climb takes 1 off the car's speed and a drop adds 1, or 2 if it's a steep one, and a flat changes nothing. When the track is complete, the offices are revealed, and whoever has the lowest total speed at theirs wins. Robots can fill seats, an autopilot takes any turn that runs out of time, and a match is 2 to 6 rides with one score.

[SPEC.md](SPEC.md) is the owner's brief, and [NOTES.md](NOTES.md) has the rest of the rules.

## Your first ride
You need Stet, and Node 22.15 or later. Run this at the top of the checkout, and leave it running:

    stet run --watch

1. When it prints `Open http://127.0.0.1:8081`, open that address.
2. Press **Create an account**. Enter `ann@example.com`, the name `ann` and the password `a-password`, and press **Join**.
3. The page says that it has emailed you a code, but no mail is sent. The code appears in the terminal where you ran the command, in lines like these. Enter yours in the **Code** field, and press **Join** again.

       mail: not sent, to "ann@example.com": "Your code to join The Commuter Coaster"
       mail:   pxnx-hwah-iynw

4. Press **New game**, and then **Create game**.
5. Press **Add a robot**, and then **Deal and start**. The two towers that are marked "You" are your offices.
6. Whenever the heading says "Your turn", pick a piece from your hand, pick an empty tower and press **Place it**. A climb at or before one of your offices lowers your total. The page won't let you place a piece that would take the speed below 1.
7. After your sixth piece and the robot's, the car makes its ride, and the heading says who won.

Your account and games are saved in data/. A friend joins by the lobby's link, but one on another machine needs the app to be [online](#putting-it-online).

## Limits
**Names.** Riders who share a name are numbered within their game, as Sam and Sam (2). Only capitals and spaces at either end are ignored when names are compared. Other look-alikes get no number, such as a Cyrillic "а" for an "a", an accent typed as a separate character, an invisible character, or a doubled space inside a name. One of those can pass for another rider, a robot or "You". Two names can also look the same once they're cut short on the board, and the standings have them in full.

**Hidden tabs.** A game's tab in the background asks for news every 15 seconds, even before the start. So in desktop Chromium its title says "Your turn" within 20 seconds, however long it has been hidden. Another browser may slow that to once a minute or less. A phone stops a hidden tab, and so does a browser that puts it to sleep. Its title then doesn't change until you go back to it, and the turn's time runs all the same.

**Starts.** One account can make 200 starts in any 24 hours, and a match takes one for each ride. Games are kept for good, anyone can create an account and nobody is in charge of the site, so that slows the server's growth and doesn't cap it.

## What's proved, and what's only tested
These are the main rules that are proved, of the server and of the sums that it shares with the page:
- The speeds follow the pieces and are never below 1, and a rider always has a move. A move is accepted exactly when it's legal, in turn and made from an up-to-date screen.
- When the autopilot is called after the time is up, it makes one legal move or ends the break, and before then it does nothing. Its move never depends on where a person's offices are.
- Each rider is dealt two offices that nobody else has, and a full hand. A deal, a placed piece and a finished ride never change.
- The totals, places, match scores and counts of wins that a rider is sent are true, and so are the totals worked out for each piece.
- The game, invitation and home screen that you're sent, and the answer to your move, are the same whatever the other riders' offices and hands are, until that ride's track is complete. That leaves out how long an answer takes, and what can be guessed from the moves. Only a game's riders are sent its track.
- Only the host sets a game up, starts it or calls it off, and no host goes over 200 starts. A person is only seated or made ready by a request of their own.
- No two riders of a game have the same name, and none is called "You", apart from the look-alikes above.

The proofs trust Stet's store and sign-in. They don't rule out an internal error, which fails the request and saves nothing, and they don't check games that an earlier build saved. That a game starts with 2 to 6 riders, with one seat each, is checked at every save.

Other things are only tested:
- No proof says what the page shows, so tests read it back, including the direction of names, the tables' widths and a hidden tab's title. The only browser that has been tried is Chromium.
- They check that the deal is random, that the autopilot is called on time, and that a missed turn rules out no hand that the same move by its rider would allow. It can still make one hand likelier, as any move can, and can rule one out in a game that started before hands were shuffled.
- They check that a fair request in the lobby is accepted, that nobody sees an email address, and that a stranger learns nothing by trying to start a game, change its settings or open its rematch.
- They try rematches, accounts, people acting at once, lost replies, crashes and data from before there were matches.
- They check what the home screen lists and in what order, and that its queries take under a second with 5,000 finished rides.

These commands run the checks:

    stet prove --thorough               # proves the claims
    stet test --thorough --scripts      # runs the tests, some of them in Chromium
    stet build && slow/many_matches.py  # plays 5,000 rides in matches, which takes two minutes
    stet build && slow/hidden_tabs.py   # times "Your turn" in background tabs, which takes eight

## Finding your way
The server is in src/, the page is in site/, and what both use is in share/. Start at share/track.stet, and read [AGENTS.md](AGENTS.md) before you change anything.

The page uses Stet's look, sortable list, data table, dialog, toasts, avatars and icons. It leaves out widgets/tooltips, since what a move would do has to show on a touch screen too, and widgets/relative_time, since the time left goes by the server's clock. On a narrow screen the scoreboard leaves out the data table's cards, so that each ride's totals stay in a column. Stet has no part for charts.

## Putting it online
Run `stet release --verify --target x86_64-linux-gnu` and then `stet deploy docker`, which adds a Dockerfile and out/backup. Some copies of Stet leave out that second command, and it hasn't been tried on this app. Ship everything in out/, and give it these settings:
- HOST=0.0.0.0 serves other machines, and PORT is 8080 by default. HOSTS lists the names that people call it by, separated by commas, such as coaster.example.com or a router's nas.lan. The server refuses any other, apart from an address or a local name such as localhost.
- STET_BEHIND_PROXY=https says that a proxy in front of it handles TLS. With no proxy, as on a local network, set it to `none`. Passwords and cookies then travel unencrypted.
- DATA is the folder that it saves in, which has to be on a disk that lasts. After the first start, set DATA_THERE=1, so that it won't start empty if that disk is missing. Back it up with `out/backup --from FOLDER --to NEW_FOLDER`, and never with cp.
- SMTP is the mail relay's HOST:PORT, and SMTP_LOGIN is user:password@HOST if it needs a login. MAIL_FROM is the sender's address, and SITE_URL is where a mail's links lead. With SMTP=log it prints each mail instead, and with no SMTP at all nobody can join.

Stet's pages are experimental, so back up before you upgrade. Data from before there were matches is converted when it's opened, and the build that saved it then refuses it.
