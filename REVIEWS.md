# Reviews

## 2027-01-09, second review, at 2d1b136
One small bug, in the secrecy of a hand. This review looked where the one below didn't, and that one's bug and questions are still open.

### Bug: a missed first turn can tell everyone that its rider holds a steep climb
- **Input.** ann and bo play at launch speed 3, with 90 seconds a turn. ann goes first with a climb at tower 1, so the speed is 2 all along. bo misses his first turn. The default launch speed does the same, once earlier riders have brought the speed at tower 12 down to 2.
- **Right answer.** A move that tells ann nothing of the pieces that bo still holds. SPEC.md keeps hands private until the track is complete, NOTES.md says that a missed turn never costs "the rider's secrets", and README.md says that "a missed first turn shows nothing of the rest of a hand".
- **What happened.** ann read "The autopilot, for bo, placed a drop at Crown (12)." For a rider's first turn it plays a climb or a steep climb, unless that piece would stall the car. So a drop at speed 2 tells her for certain that bo has a steep climb left, as he had. In 169 such games on the built server, with two or six riders, the autopilot placed a drop in 48, and the rider still held a steep climb in all 48. After a climb they did in 64 of 121.
- **How much it matters.** It's one piece, and no office, and a rival has to know the autopilot's habit. The move does follow NOTES.md's rule for which piece is taken, so that rule and the promise beside it disagree.

### For the owner to decide
- **Is a hidden tab's "Your turn" soon enough for 90-second turns?** Once a tab had been hidden for a few minutes, Chromium showed it in the title 6 to 60 seconds after the turn began, in nine tries. That can leave a rider 30 seconds.

### What was tried
- **The layout, in Chromium.** Dragging towers by mouse and by touch, typing in them, shuffling with a name that's refused, and Back after saving.
- **Play, in Chromium.** By touch and by keyboard, in dark and forced colors, at speed 21 on a screen of 320 pixels, over a slow link, and with a planned tower that's taken first. Nine games in one browser, and one move from each of two tabs at once, of which one counted.
- **Other screens.** Sorting past rides by each column, a rematch that's called off and opened again, and a rider who leaves while the host is asked about removing them.
- **Sessions.** Signing out with games open, and a session that ends in mid-game, followed by the same person or another. Signing in over plain HTTP by a local name.
- **Odd input.** Markup, line breaks, NUL, emoji and Arabic in the names of riders, games and towers. Numbers out of range, and very long requests.
- **Failures.** The server's writes failing for up to 20 seconds, after which a person's move counted once and the robots went on. A restart with 2,000 turns overdue, which were all taken within about two seconds. A mail relay that's busy, refuses one address and stalls on another, which held up nobody else's mail.
- **Not tried.** Backups and the Dockerfile. `stet release` passes, but this copy of Stet refuses `stet deploy docker`.

## 2027-01-09, at cad4ba1
One small bug, in how a name is drawn. None was found in play, scoring, secrecy or saved data.

### Bug: one rider's name can turn the figures under their pieces backwards
- **Input.** bo joins under the name "bo" followed by U+202E, the invisible right-to-left override, which is accepted. He finishes a ride with ann, and she opens the result. At piece 3 he placed a drop at The Water Cooler (6), which took both their totals from 20 to 21.
- **Right answer.** "bo placed a drop at The Water Cooler (6).", over "Your total 20 → 21. bo's total 20 → 21.", or else the name is refused. NOTES.md says that every total under a piece is true, and a name shouldn't change the words round it on someone else's screen.
- **What happened.** Chromium draws "bo.(6) relooC retaW ehT ta pord a decalp", over "Your total 20 → 21. bo.12 → 02 latot s'". So his total seems to fall from 12 to 2. It only shows in a picture, since the page's text is in the right order. The standings are right, and so are the figures beside an ordinary Hebrew name.

### For the owner to decide
The project already names each of these gaps.
- **Should a look-alike be able to pass for "You"?** A rider called "You" plus a zero-width space (U+200B) gets no number. On ann's result, four offices are marked "You", and that rider's pieces read "You placed a steep climb at …", as her own do. In the same way, "ann" plus U+200B is a second "ann". Only the color and the small "You" in the tables tell them apart.
- **Is it right that the placer's total waits until the ride is over?** The ticket asks for it under every piece, and NOTES.md has the question. Waiting looks right, since that total would show where the placer works.
- **Should an outage cost a turn?** With the server down for three hours, the person whose turn it was lost it to the autopilot as soon as it was back. Later turns had their full time.
- **Should the tables fit a tablet, or a phone on its side?** The standings scroll sideways at 800 and 844 pixels even for "ann" and "bo", and Total is their last column. With a name of 28 characters they do so at 1,024 too, and a scoreboard of six rides does from 768 to 900. Both fit at every width tried from 320 to 700.

### What was tried
- **The built server, against a separate model.** 150 games with 530 rides, for 2 to 6 people. Hands, turns, totals, places, scores and counts all agreed, through 31 spare flats, 4,434 illegal moves and some kills. Moves, Ready and rematches that were sent several times at once each counted once.
- **A stranger with the code.** Their answers were the same after every ride, even to a start or a rematch, and their page's live stream showed nothing of the moves.
- **Chromium.** Every line under the pieces of two matches of six riders and six rides, against sums worked out separately, at widths from 320 to 1,280. A game from before there were matches, whose lines are right. Double clicks, a restart in mid-ride, a hidden tab, odd addresses, and a lobby that's called off while it's open.
- **Scenes.** A layout edited on two devices, a draft after a reload or a closed tab, a move that's lost, late or made offline, and a match that its only person walks away from.
- **Accounts and data.** Joining with another's address, a password reset in mid-game, a repeated request, a second server on the same folder, and a log cut short.
- **Size.** With 5,000 finished rides and 190 open games, the home screen drew in 0.8 s, and didn't slow other people's moves.
