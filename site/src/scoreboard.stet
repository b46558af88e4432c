// How a match stands, with a link to each ride that has finished.
import fields
import extra/data_table
import ../../src/games { ShownGame }
import ./rider_cells { PlaceCell, RiderCell }
import ./rider_name { RiderName }

data Line { seat: Int, name: Text, rank: Int, sum: Int, wins: Int }

Line is fields.Fields

fn line_for(game: ShownGame, seat: Int) -> Line {
  score = game.scores[seat]
  Line { seat, name: game.seats[seat].name, rank: score.rank, sum: score.sum, wins: score.wins }
}

// The table tells a cell only its column's field. Line can't have one for each ride, since their
// number varies, so each ride's column goes by this name.
fn ride_field(ride: Int) -> Text { "ride_{ride}" }

// `ride` is the one on the screen. This draws nothing for a single game, or before a ride is over.
pub view Scoreboard(game: ShownGame, ride: Int) {
  live finished = game.scores[0].totals.size
  live lines = game.seats.map(seat => line_for(game, seat.number)).sorted_by(line => line.rank)
  live columns = [
    data_table.column("name", "Rider", sortable: false),
    data_table.column("rank", "Place", sortable: false),
    data_table.column("sum", "Sum", sortable: false),
    data_table.column("wins", "Rides won", sortable: false),
  ]
    + List.filled_by(@finished, ridden => {
      data_table.column(ride_field(ridden), "Ride {ridden + 1}", numeric: true, has_data: false)
    })

  live table = data_table.table(@lines, line => "{line.seat}", @columns)

  if not game.setup.is_match() or @finished == 0 { return }
  <section class="scoreboard" style.--rides="{@finished}">
    <div class="row">
      <h2>"Scoreboard"</h2>
      <nav class="row end" aria-label="Finished rides">
        for number in 1..=@finished {
          <a
            class="button small"
            href="/games/{game.code}/rides/{number}"
            aria-current={if number == ride + 1 { "page" }}
          >
            "Ride {number}"
          </a>
        }
      </nav>
    </div>
    <data_table.Table table={@table} label="Scoreboard" cards={false} class="pin-first">
      view cell(line, field) {
        match field {
          "name" => {
            <RiderCell seat={game.seats[line.seat]}><RiderName name={line.name}/></RiderCell>
          }
          "rank" => <PlaceCell rank={line.rank} is_final={game.stage is :finished(_)}/>
          "sum" => <b class="sum">"{line.sum}"</b>
          "wins" => "{@table.cell_text(line, field)}"
          else => {
            for ridden, total in game.scores[line.seat].totals key ridden {
              if field == ride_field(ridden) { "{total}" }
            }
          }
        }
      }
    </data_table.Table>
  </section>
}
