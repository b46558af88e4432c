// The table of a person's results.
import fields
import icons { Icon }
import locale
import extra/data_table
import ../../src/home { PastGame, Tally }
import ./wording { listed, ordinal }

data Line {
  code: Text,
  title: Text,
  finished_at: Moment,
  winners: Text,
  rank: Int,
  rider_count: Int,
  total: Int,
}

Line is fields.Fields

fn line_for(game: PastGame) -> Line {
  PastGame { code, title, finished_at, winners, rank, rider_count, total } = game
  Line { code, title, finished_at, winners: listed(winners), rank, rider_count, total }
}

pub view PastGames(games: List<PastGame>, tally: Tally) {
  live columns = [
    data_table.column("title", "Game"),
    data_table.column("finished_at", "Finished"),
    data_table.column("winners", "Won by"),
    data_table.column("rank", "Your place"),
    data_table.column("total", "Your total"),
  ]
  live table = data_table.table(games.map(game => line_for(game)), line => line.code, @columns)

  <section>
    <hgroup>
      <h2>"Past rides"</h2>
      <p>"{tally.wins.with_noun("win", "wins")} from {tally.rides.with_noun("ride", "rides")}"</p>
      if tally.rides > games.size { <p>"These are the latest {games.size}."</p> }
    </hgroup>
    <data_table.Table table={@table} label="Past rides">
      view cell(line, field) {
        match field {
          "title" => <a class="row-link" href="/games/{line.code}">{line.title}</a>
          "finished_at" => "{locale.date_time(line.finished_at)}"
          "rank" => {
            <span>
              if line.rank == 1 { <Icon name={icons.trophy}/>" " }
              "{ordinal(line.rank)} of {line.rider_count}"
            </span>
          }
          else => "{@table.cell_text(line, field)}"
        }
      }
    </data_table.Table>
    if @table.page_count > 1 { <data_table.Footer table={@table}/> }
  </section>
}
