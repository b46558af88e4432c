# Notes

## Open questions about the spec
None.

## Rules that must always hold
A game has 1 to 6 rides, each with a track and a deal of its own. One with more than 1 is a match.

Who may see what:
- Nobody sees another rider's offices or hand until that ride's track is complete, not even the host. Nobody sees even their own before the ride begins. Another rider's total would give their offices away, so it's kept as long, even a robot's. What the autopilot places for a person doesn't depend on their offices.
- Whichever turns a person misses, the others are certain of no more about the pieces that they have left than if they had made those moves themselves, even knowing how the autopilot chooses.
- Only a game's riders see its tracks and its results, or can tell how far a match has got.
- Someone who has a game's code, and is signed in, sees its name and its host's. While there's a seat that they could take, they also see its towers, its settings and who has joined.
- Nobody sees another person's email address.
- No two riders of a game are shown under the same name, and nobody else is shown to a person as just "You".
- Nothing in the name of a rider, a tower or a game turns a word or a figure outside it backwards, on any screen.

Before the start:
- Only the host changes the towers and the settings, starts the game or calls it off.
- The host keeps a seat, so they can't leave their own game.
- Nobody is put in a game by someone else, and nobody has two seats.
- Only the host adds a robot or removes another rider. Someone whom the host has removed can't join that game again.
- A game starts with 2 to 6 riders.
- Nobody makes more than 200 starts in any 24 hours. A game takes one for each of its rides, all when it starts, so a match never stops halfway.

After the start:
- The towers, the settings and the riders never change, and the game is never deleted.
- A game plays exactly its number of rides, one at a time, even if its riders all walk away.
- Nobody goes first in two rides before everyone has gone first in one.
- In each ride, each rider has two offices that nobody else has, and what they were dealt never changes.
- A whole hand is dealt for each ride, and has two more pieces than the most turns that anyone gets. At least a third of it is climbs, and at least a quarter is drops.
- Riders place one piece each, in turn. Nobody places another's piece, though the autopilot does once their time has run out.
- A piece comes from the rider's hand, and is used once. The spare flat is only for a rider who has nothing that fits.
- A tower takes one piece, which is never moved or taken back.
- The speed is never below 1 at any tower, counting empty places as flat.
- A rider always has a move, so every ride can be finished.
- The lowest combined speed at a rider's two offices wins the ride.
- Every total under a piece is true of that ride's track as it stood just before or just after that piece, counting the places that were then empty as flat. Later pieces don't alter it.
- A rider's own totals under the pieces run unbroken, from twice the launch speed to the total in their offices' box, or in the standings once the ride is over.
- A break follows every ride but the last. It ends when every person is ready, or when it has lasted as long as a turn may take, and the next ride's first turn gets the full time.
- A person's Ready counts only for the break that they pressed it in, and can't be taken back. Nobody presses it for another.
- A match's score and its winners come from exactly its finished rides. The lowest sum of totals leads, equal sums go to whoever won more rides, and riders who are still level share a place.
- A person's count of wins and rides is true of all their finished rides, and their count of matches of all their finished matches. Neither says anything about one that isn't finished. A shared win is a win.

## Other rules that a user would notice
- Anyone can create an account and host a game. Nobody is in charge of the whole site.
- A game names its riders in the order of their seats. A robot keeps its name, and so does a person unless it's taken, when they get the first of " (2)", " (3)" and so on that makes it free. "You", the five robots' names and the names shown for earlier seats are taken. Capitals, and spaces at either end, don't make a name different, and those spaces are dropped before a number.
- Every screen uses those names, and a person is still "You" on their own. In a lobby they follow the seats, and a rematch works them out afresh, though its offer names its host as the finished game did. An account's own name doesn't change.
- A name is saved as it was typed, and drawn without the invisible characters that begin or end a run of one direction, such as U+202E. One in Hebrew or Arabic reads from right to left, and its number stays on its right, except among a badge's initials. If it has English letters too, its parts run from left to right.
- A name that's cut short keeps its number. The number is also a badge's second initial, and takes the place of the briefcase on an office, where a narrow board has no room for names.
- The host plays. They're dealt offices and a hand like anyone else, and see no more than they do.
- Each rider gets one of towers 1 to 6 and one of towers 7 to 12, since two offices at the same end would be a much better or worse deal.
- A climb takes off 1 and a drop adds 1, and each has a steep kind that does 2. The speed at a tower is taken after its own piece.
- A rider who has nothing that fits gets a spare flat, which looks like any other flat to the rest.
- Who goes first in ride 1 is drawn by lot, and each later ride's first turn goes one seat further round. With five riders, the two who go first get a third turn.
- Everyone who ties for the lowest total wins.
- The host chooses the number of rides, and is told that one for each rider is fairest. The default is 1, which is also what a game or a layout from before there were matches has. A single game shows no break, scoreboard or ride's number.
- A match's lobby and its open invitation give the number of rides, and a seat is for all of them.
- A match's link leads its riders to the latest ride, which says "Ride 2 of 3", and an open screen follows on. An earlier ride has an address of its own. That screen stays where it is, but says how the match stands and when it's the rider's turn, and leads back.
- In a break, each person has a "Ready" button, and sees who is awaited and the time left, even while the car runs. Robots are always ready. A press that's repeated, or arrives outside its break, does nothing and shows no error.
- Once a ride has finished, every screen of the match has a scoreboard, except while the car runs. It has each rider's totals, sum, rides won and place, and finished rides open from it.
- At every width from 320 to 1,920 pixels, the standings, the scoreboard and the past rides show all their columns without scrolling sideways, even for six riders, six rides and the longest names. The scoreboard may cut a name short, and the other two wrap it and give it in full.
- A person's own row in the scoreboard and in the standings has a small "You" beside their name.
- The last ride's heading names the match's winners, as in "You win the match!", "ann wins the match" or "You and bo win the match!".
- The host chooses the speed at which the car leaves the station, from 3 to 9.
- The host chooses how long a turn may take: 90 seconds, 10 minutes or a day. A move that's late still counts if it gets there before the autopilot's.
- A layout that the host hasn't saved stays on their device until they save it or cancel, for up to six months.
- An outage doesn't stop the clock, so a turn that falls due in one goes to the autopilot as soon as the server is back, and a break that runs out in one ends then.
- A missed turn costs a plain move, and never the rider's secrets. Each hand is dealt in a random order that nobody is shown. The autopilot takes the earliest piece in it that's still held and fits, and puts it at the last empty tower. A game that started before hands were shuffled keeps its order of a climb, a drop and a wild piece, so there a missed turn can still show one.
- A robot moves after two seconds, and plays to win. It knows only the track and its own offices and hand, and its moves give it away as a person's might.
- A move is refused if another piece has been placed since the rider's screen was drawn, in that ride or a later one.
- The pieces placed are listed newest first, and numbered from the ride's first.
- A quieter line under each piece says what it did to the reader's total, as "Your total 8 → 9." or "Your total stays 8." Once the ride is over, another rider's piece has their total next, as "bo's total 9 → 7." A robot counts as any rider does, and the autopilot's piece as that of the person it stood in for. Earlier rides and old games have these lines too.
- While a rider tries a move, their offices' box shows its speeds and total before and after, as the chart does, even if the move would stall the car.
- Advice and refusals give a tower's number with its name, as in "Reply-All Radio (3)".
- The time left for a turn or a break goes by the server's clock, so it's only shown while the page knows that.
- A game's tab says "Your turn" in its title, even if it has been hidden since before the start. In desktop Chromium it does so within 20 seconds, however long it has been hidden, unless the browser has put it to sleep.
- Any rider of a finished game can open its one rematch, and hosts it. A match has none until its last ride is over. It has the same towers, settings, number of rides and robots, and no score, and the other people choose whether to go to it, which seats them. Someone who can't get a seat in it is told so in place of the button.
- A finished ride runs the car for those who were watching, and shows anyone else the result at once. It also shows what was left in each hand.
- A person can host up to 10 games that haven't started.
- A start counts against the game's host for exactly 24 hours by the server's clock, even if it's a rematch or the server restarts. One over the 200 is refused with "You've started 200 games in the last 24 hours. Try again later.", and a match that doesn't fit with "This match takes 3 of your 200 starts in 24 hours, and you have 2 left.", even if that's 0. Neither counts, and the lobby stays as it was. Starts that were made before there was a limit don't count.
- On the home screen an unfinished match is one card, with the number of its latest ride. While the person is awaited in a break it says "Ready?" and sorts as their turn does, and after that it says who is awaited.
- The home screen lists a person's latest 50 finished rides, and says so if there are more. A match's ride is listed and counted as soon as it's over, as "Monday, ride 2 of 3". An older one is still at its address.
- Once a person has finished a match, a second count covers all their finished matches, as "1 win from 2 matches".
- The home screen opens within a second for someone who has finished 5,000 rides.
