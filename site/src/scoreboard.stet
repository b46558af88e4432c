// How a match stands, with a link to each ride that has finished.
import fields
import icons { Icon }
import extra/data_table
import ../../src/games { ShownGame }
import ./rider_badge { RiderBadge }
import ./rider_name { RiderName }
import ./wording { match_winners_text, ordinal }

pub fn match_verdict(game: ShownGame) -> Text {
  winners = game.seats.filter(seat => game.scores[seat.number].rank == 1)
  others = winners.filter(seat => not seat.is_mine).map(seat => seat.name)
  match_winners_text(others, includes_you: winners.any(seat => seat.is_mine))
}

data Line { seat: Int, name: Text, rank: Int, sum: Int, wins: Int }

Line is fields.Fields

fn line_for(game: ShownGame, seat: Int) -> Line {
  score = game.scores[seat]
  Line { seat, name: game.seats[seat].name, rank: score.rank, sum: score.sum, wins: score.wins }
}

// `ride` is the one on the screen. This draws nothing for a single game, or before a ride is over.
pub view Scoreboard(game: ShownGame, ride: Int) {
  live finished = game.scores[0].totals.size
  live lines = game.seats.map(seat => line_for(game, seat.number)).sorted_by(line => line.rank)
  live columns = [
    data_table.column("name", "Rider", sortable: false),
    data_table.column("rank", "Place", sortable: false),
    data_table.column("sum", "Sum", sortable: false),
    data_table.column("wins", "Rides won", sortable: false),
  ]
    + List.filled_by(@finished, earlier => {
      data_table.column("{earlier}", "Ride {earlier + 1}", numeric: true, has_data: false)
    })

  live table = data_table.table(@lines, line => "{line.seat}", @columns)

  if not game.setup.is_match() or @finished == 0 { return }
  <section class="scoreboard" style.--rides="{@finished}">
    <div class="row">
      <h2>"Scoreboard"</h2>
      <nav class="row end" aria-label="Finished rides">
        for number in 1..=@finished {
          <a
            class="button small"
            href="/games/{game.code}/rides/{number}"
            aria-current={if number == ride + 1 { "page" }}
          >
            "Ride {number}"
          </a>
        }
      </nav>
    </div>
    <data_table.Table table={@table} label="Scoreboard" cards={false} class="pin-first">
      view cell(line, field) {
        if field.to_int() is some(earlier) {
          "{game.scores[line.seat].totals[earlier]}"
          return
        }

        match field {
          "name" => {
            <span class="rider">
              <RiderBadge seat={game.seats[line.seat]}/><b><RiderName name={line.name}/></b>
              if game.seats[line.seat].is_mine { <span class="badge">"You"</span> }
            </span>
          }
          "rank" => {
            <span class="rank" class.leader={line.rank == 1}>
              {ordinal(line.rank)}
              if line.rank == 1 and game.stage is :finished(_) { <Icon name={icons.trophy}/> }
            </span>
          }
          "sum" => <b class="sum">"{line.sum}"</b>
          else => "{@table.cell_text(line, field)}"
        }
      }
    </data_table.Table>
  </section>
}
