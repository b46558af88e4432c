// How each rider did in one ride.
import fields
import extra/data_table
import ../../share/setup { tower_label }
import ../../share/track { Place }
import ../../src/games { Outcome, ShownGame }
import ./pieces { signed }
import ./rider_cells { PlaceCell, RiderCell }
import ./wording { rider_label }

data Line { seat: Int, rank: Int, name: Text, early: Text, late: Text, unplayed: Text, total: Int }

Line is fields.Fields

fn line_for(game: ShownGame, outcome: Outcome, seat: Int) -> Line {
  standing = outcome.standings[seat]
  Line {
    seat,
    rank: standing.rank,
    name: game.seats[seat].name,
    early: speed_at_office(game, outcome, standing.offices.early),
    late: speed_at_office(game, outcome, standing.offices.late),
    unplayed: standing.unplayed.map(piece => signed(piece.change)).join(", "),
    total: standing.total,
  }
}

fn speed_at_office(game: ShownGame, outcome: Outcome, place: Place) -> Text {
  "Speed {outcome.track.speed_at(place)} at {tower_label(game.setup.towers, place)}"
}

pub view Standings(game: ShownGame, outcome: Outcome) {
  live lines =
    game.seats.map(seat => line_for(game, outcome, seat.number)).sorted_by(line => line.rank)
  live columns = [
    data_table.column("name", "Rider", sortable: false, cell_class: "names"),
    data_table.column("rank", "Place", sortable: false),
    data_table.column("early", "First office", sortable: false, cell_class: "names"),
    data_table.column("late", "Second office", sortable: false, cell_class: "names"),
    data_table.column("unplayed", "Left in hand", sortable: false),
    data_table.column("total", "Total", sortable: false, numeric: true),
  ]
  live table = data_table.table(@lines, line => "{line.seat}", @columns)

  <data_table.Table table={@table} label="Standings" class="standings">
    view cell(line, field) {
      match field {
        "name" => <RiderCell seat={game.seats[line.seat]}>{rider_label(line.name)}</RiderCell>
        "rank" => <PlaceCell rank={line.rank} is_final={true}/>
        "total" => <b class="total">"{line.total}"</b>
        else => "{@table.cell_text(line, field)}"
      }
    }
  </data_table.Table>
}
