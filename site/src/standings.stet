// Who won, and how each rider did.
import fields
import icons { Icon }
import extra/data_table
import ../../share/setup { tower_label }
import ../../share/track { Place }
import ../../src/games { Outcome, ShownGame }
import ./pieces { signed }
import ./rider_badge { RiderBadge }
import ./wording { ordinal, rider_label, winners_text }

pub fn verdict(game: ShownGame, outcome: Outcome) -> Text {
  winners = game.seats.filter(seat => outcome.standings[seat.number].rank == 1)
  others = winners.filter(seat => not seat.is_mine).map(seat => seat.name)
  winners_text(others, includes_you: winners.any(seat => seat.is_mine))
}

data Line { seat: Int, rank: Int, name: Text, early: Text, late: Text, unplayed: Text, total: Int }

Line is fields.Fields

fn line_for(game: ShownGame, outcome: Outcome, seat: Int) -> Line {
  standing = outcome.standings[seat]
  Line {
    seat,
    rank: standing.rank,
    name: game.seats[seat].name,
    early: speed_at_office(game, outcome, standing.offices.early),
    late: speed_at_office(game, outcome, standing.offices.late),
    unplayed: standing.unplayed.map(piece => signed(piece.change)).join(", "),
    total: standing.total,
  }
}

fn speed_at_office(game: ShownGame, outcome: Outcome, place: Place) -> Text {
  "Speed {outcome.track.speed_at(place)} at {tower_label(game.setup.towers, place)}"
}

pub view Standings(game: ShownGame, outcome: Outcome) {
  live lines =
    game.seats.map(seat => line_for(game, outcome, seat.number)).sorted_by(line => line.rank)
  live columns = [
    data_table.column("name", "Rider", sortable: false, cell_class: "names"),
    data_table.column("rank", "Place", sortable: false),
    data_table.column("early", "First office", sortable: false, cell_class: "names"),
    data_table.column("late", "Second office", sortable: false, cell_class: "names"),
    data_table.column("unplayed", "Left in hand", sortable: false),
    data_table.column("total", "Total", sortable: false, numeric: true),
  ]
  live table = data_table.table(@lines, line => "{line.seat}", @columns)

  <data_table.Table table={@table} label="Standings" class="standings">
    view cell(line, field) {
      match field {
        "name" => {
          <span class="rider">
            <RiderBadge seat={game.seats[line.seat]}/><b>{rider_label(line.name)}</b>
            if game.seats[line.seat].is_mine { <span class="badge">"You"</span> }
          </span>
        }
        "rank" => {
          <span class="rank" class.winner={line.rank == 1}>
            {ordinal(line.rank)}
            if line.rank == 1 { <Icon name={icons.trophy}/> }
          </span>
        }
        "total" => <b class="total">"{line.total}"</b>
        else => "{@table.cell_text(line, field)}"
      }
    }
  </data_table.Table>
}
