# Notes

## Open questions about the spec
None.

## Rules that must always hold
- **Secrets.** Nobody, not even the host, sees another rider's offices, hand or total until that ride's track is complete, or their own before it begins. Nobody sees another person's email address.
- **Missed turns.** Nobody places another's piece, but the autopilot does once their time is up. Its move doesn't depend on the person's offices. Even someone who knows how it chooses is certain of no more about their hand than if they had made those moves themselves.
- **Strangers.** Only a game's riders see its tracks and results, or can tell how far it has got. Anyone who is signed in and has its code sees its name and its host's, and its towers, settings and riders only while there's a seat that they could take.
- **Names.** No two riders of a game are shown under the same name, and nobody else is shown to a person as just "You". No name of a rider, a tower or a game turns a word or a figure outside it backwards.
- **The host.** Only the host sets a game up, adds a robot, removes a rider, starts it or calls it off. The host keeps a seat, and whoever they remove can't join that game again.
- **Seats.** Nobody is seated by someone else, or has two seats. A game starts with 2 to 6 riders. After that its towers, settings and riders never change, and it's never deleted.
- **Starts.** No host makes more than 200 starts in any 24 hours. A game takes one for each of its rides, all when it starts, so a match never stops halfway.
- **Rides.** A game plays exactly its 1 to 6 rides, one at a time, even if its riders all walk away. Nobody goes first twice before everyone has gone first once.
- **The deal.** For each ride, each rider gets two offices that nobody else has, and a hand with two more pieces than the most turns that anyone gets. At least a third of it is climbs, and a quarter drops. A deal never changes.
- **Moves.** Riders place one piece each in turn, and a piece is used once and never moved. The speed is never below 1. A rider always has a move, since one who holds nothing that fits gets a spare flat, and nobody else does.
- **Totals under the pieces.** Each is true of the track just before or just after that piece, whatever has been placed since. A rider's own run unbroken, from twice the launch speed to their total now.
- **Breaks.** One follows every ride but the last, until every person is ready or a turn's time has passed, and the next ride's first turn gets its full time. Only a person can make themselves ready, for just the break that they pressed it in, and they can't take it back.
- **Winning.** The lowest total wins a ride, and riders who tie share the win. A match goes by exactly its finished rides: the lowest sum leads, equal sums go to whoever won more rides, and riders who are still level share a place.
- **Counts of wins.** A person's counts cover all of their finished rides and matches, and nothing that's unfinished. A shared win is a win.

## Other rules that a user would notice
Setting up:
- The host chooses a launch speed from 3 to 9, a turn of 90 seconds, 10 minutes or a day, and the number of rides. That's 1 by default, and they're told that one for each rider is fairest. A layout that they haven't saved stays on their device until they save it or cancel, for up to six months.
- A match's lobby and its open invitation give the number of rides. A single game shows no break, scoreboard or ride's number.
- A person can host up to 10 games that haven't started.
- A start counts for exactly 24 hours by the server's clock, even if it's a rematch or the server restarts. One over the limit is told "You've started 200 games in the last 24 hours. Try again later.", and a match "This match takes 3 of your 200 starts in 24 hours, and you have 2 left.", even if that's 0. A refused start doesn't count, and leaves the lobby as it was.

Names:
- Riders are named in the order of their seats, afresh when a lobby's seats change and in a rematch. A person whose name is taken, by "You", any of the five robots or an earlier seat, gets the first of " (2)", " (3)" and so on that makes it free, after any spaces at its ends are dropped. Every screen uses those names, and a person is "You" on their own, or has a small "You" beside their row in a table.
- A name that's cut short keeps its number. The number is also a badge's second initial, and takes the place of an office's briefcase on a narrow board.
- A name is saved as it was typed, and drawn without the invisible characters that set a direction, such as U+202E. One in Hebrew or Arabic reads from right to left, with its number on its right, except in a badge. If it has English letters too, its parts run from left to right.

Playing:
- Each rider, including the host, gets one of towers 1 to 6 and one of towers 7 to 12, since two offices at the same end would be a much better or worse deal.
- Who goes first in ride 1 is drawn by lot, and each later ride begins one seat further round. With five riders, the two who go first get a third turn.
- A move is refused if another piece has been placed since the rider's screen was drawn, but a late one counts if it gets there before the autopilot's. A spare flat looks like any other flat to the rest.
- Each hand is dealt in a random order that nobody is shown. For a missed turn, the autopilot puts the earliest piece that's still held and fits at the last empty tower. In a game that started before hands were shuffled, that order is a climb, a drop and a wild piece in turn, so there a missed turn can show one.
- A robot moves after two seconds, and plays to win, knowing only the track and its own offices and hand.
- The time left goes by the server's clock, and is only shown while the page knows that. An outage doesn't stop it, so a turn or a break that runs out in one ends as soon as the server is back.
- While a rider tries a move, the chart and their offices' box show the speeds before and after, even if it would stall the car. Advice and refusals name a tower as "Reply-All Radio (3)".
- The pieces placed are listed newest first, and numbered from the ride's first. Each says what it did to the reader's total, as "Your total 8 → 9." or "Your total stays 8." Once the ride is over, another rider's piece has their total next, and the autopilot's counts as that of the person it stood in for.

Matches and results:
- A finished ride runs the car for those who were watching, and shows anyone else the result at once, with what was left in each hand. The last ride's heading names the match's winners, as in "You and bo win the match!".
- In a break, each person has a "Ready" button, and sees who is awaited and the time left, even while the car runs. Robots are always ready. A press that's repeated, or arrives outside its break, does nothing and shows no error.
- A match's link leads to its latest ride, which says "Ride 2 of 3", and an open screen follows on. An earlier ride has an address of its own. That screen stays where it is, but says how the match stands and when the rider is wanted, and leads back.
- Once a ride has finished, every screen of a match has a scoreboard, except while the car runs. It has each rider's totals, sum, rides won and place, and opens the finished rides.
- From 320 to 1,920 pixels wide, the standings, the scoreboard and the past rides show all their columns without scrolling sideways. The scoreboard may cut a name short, and the other two wrap it.
- Once a game's last ride is over, any rider can open its one rematch, and hosts it. It has the same towers, settings and robots, and no score. The others are offered it under the name that its host had, and going to it seats them. Someone who can't get a seat is told so in place of the button.

The home screen:
- An unfinished game is one card, which for a match has the number of its latest ride. While the person is awaited in a break it says "Ready?" and sorts as their turn does, and after that it says who is awaited.
- It lists the latest 50 finished rides, and says so if there are more. A match's ride is listed and counted as soon as it's over, as "Monday, ride 2 of 3". A second count, as "1 win from 2 matches", appears once the person has finished a match.
- It opens within a second for someone who has finished 5,000 rides.
