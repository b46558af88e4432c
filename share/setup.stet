// What the host chooses before a game starts.
import ./direction { isolated }

pub const tower_count = 12
pub const max_rides = 6

// Each of these buildings stands once in every row. The host can rename it.
pub table Building | usual_name: Str {
  clock            | "Overtime Clock"
  steps            | "Ladder & Rung"
  mast             | "Reply-All Radio"
  dome             | "Bank of Mondays"
  wedge            | "Pivot Point"
  tank             | "The Water Cooler"
  spire            | "Synergy Spire"
  twins            | "Copy & Paste"
  bullet           | "Bullet Point"
  works            | "Red Tape Works"
  pyramid          | "Pyramid Scheme"
  crown            | "Corner Office"
}

// A form shows the message that follows each `where`.
pub type Title = Text
  where not it.is_blank() and it.char_count() <= 40, "Name the game, in up to 40 characters."

pub type TowerName = Text
  where not it.is_blank() and it.char_count() <= 20, "Name the tower, in up to 20 characters."

pub type LaunchSpeed = Int where 3 <= it <= 9, "Choose a launch speed from 3 to 9."
pub type RideCount = Int where 1 <= it <= max_rides, "Choose from 1 to 6 rides."

pub data Tower { key building: Building, name: TowerName }

pub type Row = List<Tower>
  where it.size == tower_count and has_every_building(it), "Use each of the twelve towers once."

fn has_every_building(towers: [Tower]) -> Bool {
  Building.all.all(building => towers.any(tower => tower.building == building))
}

// A phone's board has only the towers' numbers, so a sentence gives both.
pub fn tower_label(towers: Row, place: Int) -> Text {
  "{isolated(towers[place].name)} ({place + 1})"
}

pub table Pace | label: Str     | turn_limit: Duration | limit_text: Str {
  rush_hour    | "Rush hour"    | 90s                  | "90 seconds"
  coffee_break | "Coffee break" | 10m                  | "10 minutes"
  nine_to_five | "Nine to five" | 24h                  | "a day"
}

pub data Setup {
  title: Title,
  towers: Row,
  launch_speed: LaunchSpeed,
  pace: Pace,
  rides: RideCount = 1,
}

pub fn Setup.is_match(self) -> Bool { @rides > 1 }

pub fn Setup.usual(title: Title) -> Setup {
  towers = Building.all.map(building => Tower { building, name: building.usual_name })
  Setup { title, towers, launch_speed: 5, pace: :coffee_break }
}
