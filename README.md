# The Commuter Coaster

A track-building game for 2 to 6 friends, who all ride the same roller coaster to work. Each wants it crawling as it passes their two secret offices. The host lays out twelve towers and shares a link, and the riders take turns placing climbs, drops and flats while the chart of speeds changes under them. When the track is complete the car makes its ride, the offices are revealed, and the lowest total wins. Each piece placed says what it did to your total, and once the ride is over to its placer's too. Robots can fill seats, and an autopilot takes any turn that runs out of time. A match is 2 to 6 such rides with one score, a break between them, and the first turn going round.

It's a web page and its server, written in Stet. [NOTES.md](NOTES.md) has the rules, including those that were decided where [SPEC.md](SPEC.md) is silent.

    stet run --watch                    # serves it at http://127.0.0.1:8081, and needs Node 22.15 or later
    stet prove --thorough               # proves the claims
    stet test --thorough --scripts      # runs the tests, some of them in Chromium
    stet build && slow/many_matches.py  # plays 5,000 rides in matches, which takes two minutes
    stet build && slow/hidden_tabs.py   # times "Your turn" in Chromium's background tabs, which takes eight

It needs no settings to start. Joining takes a code that's mailed to you, and `stet run` prints that mail instead of sending it. A built server does that too if you set SMTP=log, and with no SMTP at all nobody can join. To try it alone, create a game and add a robot.

Riders who share a name are numbered within their game, as Sam and Sam (2). Only capitals and spaces at either end are ignored when names are compared. Other look-alikes count as different names and get no number, such as a Cyrillic "а" for an "a", an accent typed as a separate character, an invisible character, or a doubled space inside a name. One of those can pass for another rider, a robot or "You". Two different names can also look the same once they're cut short on the board, and the standings have them in full.

A game's tab in the background asks for news every 15 seconds, so in desktop Chromium its title says "Your turn" within 20 seconds, however long it has been hidden. Another browser may slow that to once a minute or less. A phone stops a hidden tab, and so does a browser that puts it to sleep to save memory or power. Its title then doesn't change until you go back to it, and the turn's time runs all the same.

One account can make 200 starts in any 24 hours, and a match takes one for each ride. Games are kept for good and anyone can create an account, so that slows the server's growth and doesn't cap it.

## How sure we are
**Proved, of the track and the moves**
- The car's speed at a tower is its speed at the one before, plus 1 for a drop or minus 1 for a climb, or 2 for a steep one. A flat or an empty place changes nothing. The speed is never below 1, and the twelfth piece completes the track.
- Turns go round the seats from whoever goes first. A person's time is up after as long as the host chose, and a robot's after two seconds, counted from the ride's start or the last piece.
- A hand is what was dealt, less what that rider has played.
- A move is accepted exactly when it's the caller's turn, they've seen the latest piece of the latest ride, the tower is empty, the car wouldn't stall, and they hold the piece or it's a flat and nothing that they hold fits. It then adds just that piece, and a refused one changes nothing.
- Whatever a rider holds, they have a move until the track is complete. When the autopilot is called for a turn whose time is up, it makes one legal move, and before then it does nothing.
- The two figures worked out for a piece are a rider's totals just before and just after it was placed, whatever has been placed since. Each piece's figures begin where the last one's ended, from twice the launch speed to the rider's total now. That the page puts the right rider's figures under the right piece is only tested.

**Proved, of matches**
- Until its last ride is over, a game that has started always has a deadline, at most a day after its last piece or the ride's start. A break gets as long as a person's turn. When the autopilot is called for a break whose time is up, it begins the next ride, and before then it does nothing.
- A person's first press of Ready counts if the break that they pressed it in is still on. Any other press changes nothing. The next ride begins as soon as the last person is ready, and nobody waits for a robot.
- The next ride has the same riders and settings, an empty track and the full time for its first turn, which goes one seat further round. So among as many rides as there are riders, nobody goes first twice.
- The score that a rider is sent has each seat's true total in exactly the finished rides, their sum and the rides won or shared. The lowest sum leads, equal sums go to whoever won more rides, and riders who are still level share a place.

**Proved, of what a person is sent**
- During a ride, a rider is sent the true track, whose turn it is and when it ends, and their own offices and hand.
- In a break, they're sent who is awaited and when it ends.
- For each finished ride, they're sent its track, who placed each piece, and each rider's offices, total and place. The lowest total is first, and equal totals share a place.
- Each result on their home screen is of a finished ride, has their true total and place, and names exactly those with the lowest total.
- The counts for their home screen, as in "3 wins from 8 rides" and "1 win from 2 matches", cover exactly the rides and matches that they've finished. A shared win is a win.
- No two riders of a game have the same name, even ignoring capitals and spaces at the ends, and none is called "You". A person whose name is taken gets a number, and everyone else keeps theirs. A look-alike of another name, or of "You", isn't caught.
- Other riders' offices and hands are secret until that ride's track is complete, and your own until the ride begins. Whatever they are, the server sends you the same game, invitation and home screen, and the same answer to your move. That leaves out how long an answer takes, and what can be guessed from the pieces that are placed.
- What the autopilot places never depends on where any person's offices are. A robot's moves do depend on its own.
- If what a person has played came first in their deal, the autopilot's rule picks the deal's next piece whenever that fits, and the last empty tower. So it can pick any piece that fits, for some order of the same hand. That a hand is dealt in every order, and that a missed turn goes by that rule and that order, is only tested.
- Only a game's riders are sent the game, or have it listed on their home screen, which lists every unfinished game of theirs. An invitation has the towers and the riders only if there's a seat that its reader could take.
- Once a game has started, someone who has its code but no seat gets the same answers whatever has been placed, whichever ride or break it has got to, and whether or not it's over. That covers asking for the game, its invitation or its settings, and trying to join it, leave it, move in it, be ready, add or remove a rider, or call it off.

**Proved, of every change that a request or the autopilot makes**
- Only the host sets a game up, starts it or calls it off, and the host keeps a seat. A person is only seated by a request of their own. Whoever the host removes is barred from that game for good.
- For each ride, a start deals each rider two offices that nobody else has, and a hand with at least two pieces to spare. At least a third of it is climbs, and a quarter drops. After that the towers, settings, riders and deals never change, and a piece is never moved.
- No host makes more than 200 starts in 24 hours. Starting a game uses one for each of its rides, and nothing else uses any.
- The next ride only begins once the last is complete, and every person is ready or the break's time is up. A finished ride never changes.
- A person is only made ready by a request of their own, and stays so until that break ends.
- Until a turn's time is up, only its rider can place a piece. Whoever places it, it comes from that rider's hand, or is their spare flat.

**Where the proofs stop**
- They trust Stet's store, and its sign-in to say who is calling. They end at the server's answers and the sums in share/, so they say nothing of what the page draws.
- They don't rule out an internal error (a panic), which fails the request and saves nothing. Only a rider's legal move is proved free of those, as long as the store works and has that rider's deal.
- The rules about changes cover those that this build makes. Games that an earlier build saved, or that come from a backup, aren't checked against them.

**Checked at every save**
- A game has 2 to 6 riders when it starts, with one seat each, and never more rides than its host chose. The rules about changes are checked then too.

**Only tested**
- That the deal is random, and drawn afresh for each ride, and that every order of a hand is as likely.
- That a fair request in the lobby is accepted, and that a stranger learns nothing by trying to start a game, change its settings or open its rematch.
- That a start within the limit is accepted, and what one over it is told.
- That a numbered name has the first number that's free, and that an invitation, the offer of a rematch and the home screen's turn use the right seat's name.
- That nobody sees an email address.
- That the autopilot is called on time, and so that a match ends even if everyone walks away. Also which piece and tower it chooses in other cases.
- That missed turns rule out no hand that the same moves by their rider would allow, which is tried on real deals for 2 to 6 riders. A missed turn can still make one hand likelier than another, as any move can. It doesn't hold for a game that started before hands were shuffled.
- Which 50 results the home screen lists, and its order, and which ride, whose turn or who is awaited it shows. Also the pieces shown as left in each hand at the end, and which turns are put down to the autopilot.
- That data from before there were matches opens and plays on, which test/old_data.py tries.
- Rematches, accounts, lost replies, crashes and restarts, and that other requests don't panic.
- People acting at once. A thorough run tries each of five races about 200 times, with different timing, and sends three starts at once at the limit.
- That the home screen's queries take under a second with 5,000 finished rides. test/many_games.py plays them as single games and slow/many_matches.py as matches, and both measure under 0.1 s. The counts are worked out on each read, so that time grows with a person's rides.
- That a tab which has been hidden for six minutes says "Your turn" within 20 seconds. slow/hidden_tabs.py tries that in Chromium, and no other browser has been tried.
- That no name turns the words and figures round it backwards. test/name_direction.py measures where Chromium draws each letter.
- Everything that the page shows, including the time left on a device whose clock is wrong, and that the standings, the scoreboard and the past rides fit screens from 320 to 1,920 pixels wide.

## Finding your way
- share/ has the track, the hands and the scoring, which both sides use. Start at share/track.stet.
- src/ is the server. A match is one Game, in game.stet, which holds its latest ride and the earlier ones. breaks.stet and score.stet have the rest of it. state.stet and rules.stet say what's saved and how it may change, access.stet says who may see and do what, secrecy.stet has the proofs about secrets, and referee.stet has the rules of play that the claims hold the server to.
- site/src/ is the page. game_screen.stet leads to the lobby, the board, the results and the scoreboard.
- src/scenes/ has the tests that open the page in a tab for each person.

The page uses Stet's look, sortable list, data table, dialog, toasts, avatars and icons. It leaves out widgets/tooltips, since what a move would do has to show on a touch screen too. The time left for a turn isn't widgets/relative_time, since it goes by the server's clock. On a phone or a narrow tablet the scoreboard restyles the data table and leaves out its cards, so that each ride's totals stay in a column. Stet has no part for charts.

## Putting it online
Stet's pages are experimental, and `stet doc KNOWN.pages` lists their known bugs. Run `stet accept` after changing a saved type. The first build with matches converts the saved deals and starts when it opens the data, and an earlier build then refuses it, so back up first.

For a hosting service, run `stet release --verify --target x86_64-linux-gnu` and then `stet deploy docker`, which adds a Dockerfile and out/backup. Ship everything in out/, and give it these settings. `stet doc DEPLOY BACKUPS` has the rest.
- HOST=0.0.0.0 serves other machines, and PORT is 8080 by default. HOSTS lists the names that people call it by, separated by commas, such as notes.example.com or a router's nas.lan or nas.fritz.box. The server refuses any other, apart from an address or a local name such as localhost.
- STET_BEHIND_PROXY=https says that a proxy in front of it handles TLS. With no proxy, as on a local network, set it to `none`. Passwords and cookies then travel unencrypted.
- DATA is the folder that it saves in, which has to be on a disk that lasts. After the first start, set DATA_THERE=1, so that it won't start empty if that disk is missing. Back it up with `out/backup --from FOLDER --to NEW_FOLDER`, and never with cp.
- SMTP is the mail relay's HOST:PORT, and SMTP_LOGIN is user:password@HOST if it needs a login. MAIL_FROM is the sender's address, and SITE_URL is where a mail's links lead.
