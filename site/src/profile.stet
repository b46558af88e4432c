// Where the rails run in the board's picture. The higher they are, the slower the car.
import ../../share/setup { tower_count }
import ../../share/track { Move, Place, Track }

pub const scene_width = 1260.0
pub const scene_height = 340.0

const station_width = 60.0
const tower_width = 100.0
const ramp_width = 75.0
const highest_rail = 95.0
const lowest_rail = 318.0

// The picture and the chart have room for at least this speed, so they seldom change their scale.
const least_top_speed = 8

// A move that's only being tried may stall the car, so these speeds can be below 1.
pub data Profile { launch_speed: Int, speeds: List<Int> }

pub fn Profile.new(track: Track, trial: Move? = none) -> Profile {
  var speeds = track.speeds()
  if trial is some(move) {
    for place in move.place..tower_count { speeds[place] += move.piece.change }
  }

  Profile { launch_speed: track.launch_speed, speeds }
}

pub fn Profile.top_speed(self) -> Int {
  max(least_top_speed, max(@launch_speed, @speeds.max() else 0))
}

// Place -1 is the station.
fn Profile.speed_of(self, place: Int) -> Int {
  if place < 0 { @launch_speed } else { @speeds[place] }
}

fn Profile.level_of(self, place: Int) -> F64 {
  share = F64(@speed_of(place) - 1) / F64(@top_speed() - 1)
  highest_rail + share * (lowest_rail - highest_rail)
}

// A position is how many towers lie behind it, so 2.5 is the middle of the third.
pub fn x_at(position: F64) -> F64 { station_width + position * tower_width }

fn place_at(position: F64) -> Int { position.floor().to_int_clamped(-1, tower_count - 1) }

// Each piece eases from the last tower's level to its own, and then runs level.
pub fn Profile.y_at(self, position: F64) -> F64 {
  place = place_at(position)
  along = ((position - F64(place)) * tower_width / ramp_width).clamp(0.0, 1.0)
  (from, to) = (@level_of(place - 1), @level_of(place))
  from + (to - from) * along * along * (3.0 - 2.0 * along)
}

pub fn Profile.slope_at(self, position: F64) -> F64 {
  (@y_at(position + 0.1) - @y_at(position - 0.1)) / (0.2 * tower_width)
}

pub fn Profile.speed_at(self, position: F64) -> Int { @speed_of(place_at(position)) }

// An SVG path for the same curve as `y_at`.
pub fn Profile.rail(self, place: Place) -> Text {
  (x, third) = (x_at(F64(place)), ramp_width / 3.0)
  (from, to) = (@level_of(place - 1).round(), @level_of(place).round())
  "M{x} {from}C{x + third} {from} {x + 2.0 * third} {to} {x + ramp_width} {to}H{x + tower_width}"
}

// An SVG path for the two posts under a piece, and the braces between them.
pub fn Profile.trestle(self, place: Place) -> Text {
  (near, far) = (F64(place) + 0.25, F64(place) + 0.75)
  (left, right) = (x_at(near), x_at(far))
  var path =
    "M{left} {@y_at(near).round()}V{scene_height}M{right} {@y_at(far).round()}V{scene_height}"
  var y = scene_height
  while y - 40.0 > max(@y_at(near), @y_at(far)) {
    path.add("M{left} {y}L{right} {y - 40.0}H{left}L{right} {y}")
    y -= 40.0
  }

  path
}
