// The table of a person's results.
import fields
import icons { Icon }
import locale
import extra/data_table
import ../../share/direction { isolated }
import ../../src/home { PastGame, Tally }
import ./wording { ordinal, ride_of, rider_list }

data Line {
  code: Text,
  ride: Int?,  // This is none for a single game.
  title: Text,
  finished_at: Moment,
  winners: Text,
  rank: Int,
  rider_count: Int,
  total: Int,
}

Line is fields.Fields

fn line_for(game: PastGame) -> Line {
  PastGame { code, title, ride, ride_count, finished_at, winners, rank, rider_count, total } = game
  is_match = ride_count > 1
  Line {
    code,
    ride: if is_match { ride } else { none },
    title: if is_match {
      "{isolated(title)}, ride {ride_of(ride, ride_count)}"
    } else {
      isolated(title)
    },
    finished_at,
    winners: rider_list(winners),
    rank,
    rider_count,
    total,
  }
}

pub view PastGames(games: List<PastGame>, tally: Tally) {
  live columns = [
    data_table.column("title", "Game", cell_class: "names"),
    data_table.column("finished_at", "Finished"),
    data_table.column("winners", "Won by", cell_class: "names"),
    data_table.column("rank", "Your place"),
    data_table.column("total", "Your total"),
  ]
  live lines = games.map(game => line_for(game))
  live table = data_table.table(@lines, line => "{line.code} {line.ride else 0}", @columns)

  <section>
    <hgroup>
      <h2>"Past rides"</h2>
      <p>"{tally.wins.with_noun("win", "wins")} from {tally.rides.with_noun("ride", "rides")}"</p>
      if tally.matches > 0 {
        matches = tally.matches.with_noun("match", "matches")
        <p>"{tally.match_wins.with_noun("win", "wins")} from {matches}"</p>
      }
      if tally.rides > games.size { <p>"These are the latest {games.size}."</p> }
    </hgroup>
    <data_table.Table table={@table} label="Past rides">
      view cell(line, field) {
        match field {
          "title" => {
            if line.ride is some(ride) {
              <a class="row-link" href="/games/{line.code}/rides/{ride + 1}">{line.title}</a>
            } else {
              <a class="row-link" href="/games/{line.code}">{line.title}</a>
            }
          }
          "finished_at" => "{locale.date_time(line.finished_at)}"
          "rank" => {
            <span>
              if line.rank == 1 { <Icon name={icons.trophy}/>" " }
              "{ordinal(line.rank)} of {line.rider_count}"
            </span>
          }
          else => "{@table.cell_text(line, field)}"
        }
      }
    </data_table.Table>
    if @table.page_count > 1 { <data_table.Footer table={@table}/> }
  </section>
}
