# Reviews

## 2027-01-09, at cad4ba1
One small bug, in how a name is drawn. None was found in play, scoring, secrecy or saved data.

### Bug: one rider's name can turn the figures under their pieces backwards
- **Input.** bo joins under the name "bo" followed by U+202E, the invisible right-to-left override, which is accepted. He finishes a ride with ann, and she opens the result. At piece 3 he placed a drop at The Water Cooler (6), which took both their totals from 20 to 21.
- **Right answer.** "bo placed a drop at The Water Cooler (6).", over "Your total 20 → 21. bo's total 20 → 21.", or else the name is refused. NOTES.md says that every total under a piece is true, and a name shouldn't change the words round it on someone else's screen.
- **What happened.** Chromium draws "bo.(6) relooC retaW ehT ta pord a decalp", over "Your total 20 → 21. bo.12 → 02 latot s'". So his total seems to fall from 12 to 2. It only shows in a picture, since the page's text is in the right order. The standings are right, and so are the figures beside an ordinary Hebrew name.

### For the owner to decide
The project already names each of these gaps.
- **Should a look-alike be able to pass for "You"?** A rider called "You" plus a zero-width space (U+200B) gets no number. On ann's result, four offices are marked "You", and that rider's pieces read "You placed a steep climb at …", as her own do. In the same way, "ann" plus U+200B is a second "ann". Only the color and the small "You" in the tables tell them apart.
- **Is it right that the placer's total waits until the ride is over?** The ticket asks for it under every piece, and NOTES.md has the question. Waiting looks right, since that total would show where the placer works.
- **Should an outage cost a turn?** With the server down for three hours, the person whose turn it was lost it to the autopilot as soon as it was back. Later turns had their full time.
- **Should the tables fit a tablet, or a phone on its side?** The standings scroll sideways at 800 and 844 pixels even for "ann" and "bo", and Total is their last column. With a name of 28 characters they do so at 1,024 too, and a scoreboard of six rides does from 768 to 900. Both fit at every width tried from 320 to 700.

### What was tried
- **The built server, against a separate model.** 150 games with 530 rides, for 2 to 6 people. Hands, turns, totals, places, scores and counts all agreed, through 31 spare flats, 4,434 illegal moves and some kills. Moves, Ready and rematches that were sent several times at once each counted once.
- **A stranger with the code.** Their answers were the same after every ride, even to a start or a rematch, and their page's live stream showed nothing of the moves.
- **Chromium.** Every line under the pieces of two matches of six riders and six rides, against sums worked out separately, at widths from 320 to 1,280. A game from before there were matches, whose lines are right. Double clicks, a restart in mid-ride, a hidden tab, odd addresses, and a lobby that's called off while it's open.
- **Scenes.** A layout edited on two devices, a draft after a reload or a closed tab, a move that's lost, late or made offline, and a match that its only person walks away from.
- **Accounts and data.** Joining with another's address, a password reset in mid-game, a repeated request, a second server on the same folder, and a log cut short.
- **Size.** With 5,000 finished rides and 190 open games, the home screen drew in 0.8 s, and didn't slow other people's moves.
