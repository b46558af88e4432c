import ./profile { Profile, scene_height, scene_width, x_at }

pub const at_station = -0.3

// The car that everyone shares, to be drawn over a Board. It has a head in each seat's color.
pub view Car(profile: Profile, rider_count: Int, position: F64 = at_station) {
  <div class="car-lane" aria-hidden="true">
    <svg
      class="car"
      viewBox="0 0 60 34"
      style.left="{x_at(position) * 100.0 / scene_width}%"
      style.top="{profile.y_at(position) * 100.0 / scene_height}%"
      style.--slope="{profile.slope_at(position)}"
    >
      for seat in 0..rider_count {
        <circle class="head seat-{seat}" cx={4 + (2 * seat + 1) * 22 / rider_count} cy="9" r="5.5"/>
      }
      <path class="body" d="M2 13H46Q58 15 58 27H6Q2 27 2 23Z"/>
      <circle class="wheel" cx="14" cy="28" r="4"/>
      <circle class="wheel" cx="44" cy="28" r="4"/>
    </svg>
  </div>
}
