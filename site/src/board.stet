// The track in front of the towers, with the chart of its speeds beneath. Each tower has a column
// that runs through all of it.
import icons { Icon }
import ../../share/direction { isolated }
import ../../share/setup { Row, tower_count }
import ../../share/track { Move, Place, Track }
import ../../src/games { Turn }
import ./pieces { PieceShape, signed, tone }
import ./profile { Profile, scene_height, scene_width }
import ./rider_name { RiderName }
import ./skyline { TowerPicture }

// An office that the person may know about.
pub data Office { place: Place, seat: Int, label: Text }

// `trial` is a move to show as if it had been made. `children` is drawn over the board.
pub view Board(
  towers: Row,
  track: Track,
  turns: [Turn],
  offices: [Office],
  trial: Move? = none,
  children: view(),
) {
  live profile = Profile(track, trial)

  <div class="board">
    <div class="scene">
      <Towers towers={towers} offices={offices}/>
      <Rails track={track} profile={@profile} trial={trial}/>
    </div>
    <Street towers={towers} turns={turns}/>
    <SpeedChart towers={towers} track={track} profile={@profile} offices={offices}/>
    children()
  </div>
}

// Just the picture, with no offices in it.
pub view Thumbnail(towers: Row, track: Track) {
  <div class="board thumbnail" aria-hidden="true">
    <div class="scene">
      <Towers towers={towers} offices={[]}/>
      <Rails track={track} profile={Profile(track)} trial={none}/>
    </div>
  </div>
}

view Towers(towers: Row, offices: [Office]) {
  <div class="by-tower lots">
    <div></div>
    for place, tower in towers {
      office = offices.first_where(it => it.place == place)
      <div class="lot seat-{office?.seat else 0}" data-tower={place + 1}>
        if office is some(found) {
          <span class="pin">
            <Icon name={icons.briefcase_business}/><RiderName name={found.label}/>
          </span>
        }
        <TowerPicture building={tower.building} is_lit={office is not none}/>
      </div>
    }
  </div>
}

view Rails(track: Track, profile: Profile, trial: Move?) {
  <svg
    class="rails"
    viewBox="0 0 {scene_width} {scene_height}"
    preserveAspectRatio="none"
    aria-hidden="true"
  >
    platform = profile.y_at(-0.5).round()
    <path class="station" d="M0 {platform}H60V{scene_height}H0Z"/>
    <path class="rail laid" d="M0 {platform}H60"/>
    for place in 0..tower_count {
      if track.is_filled(place) {
        <path class="trestle" d={profile.trestle(place)}/>
        <path class="rail casing" d={profile.rail(place)}/>
        <path class="rail laid" d={profile.rail(place)}/>
      } else if trial?.place == place {
        <path class="rail casing" d={profile.rail(place)}/>
        <path class="rail tried" d={profile.rail(place)}/>
      } else {
        <path class="rail empty-place" d={profile.rail(place)}/>
      }
    }
  </svg>
}

view Street(towers: Row, turns: [Turn]) {
  <div class="by-tower street">
    <div></div>
    for place, tower in towers {
      <div class="address">
        <p><b>"{place + 1}"</b>" "<span>{isolated(tower.name)}</span></p>
        if turns.first_where(turn => turn.move.place == place) is some(turn) {
          <span class="placed seat-{turn.seat}" title={turn.move.piece.label}>
            <PieceShape piece={turn.move.piece}/>
            {signed(turn.move.piece.change)}
          </span>
        } else {
          <span class="vacant"></span>
        }
      </div>
    }
  </div>
}

view SpeedChart(towers: Row, track: Track, profile: Profile, offices: [Office]) {
  live top = profile.top_speed()

  <ol class="by-tower chart" aria-label="The speed at each tower">
    <li class="axis" aria-hidden="true"><span>"Speed"</span></li>
    for place, speed in profile.speeds key place {
      change = speed - track.speed_at(place)
      office = offices.first_where(it => it.place == place)
      <li
        class="seat-{office?.seat else 0}"
        class.at-office={office is not none}
        class.stalled={speed < 1}
      >
        <span class="sr-only">"{isolated(towers[place].name)}: "</span>
        <span class="reading">
          <b>"{speed}"</b>
          if change != 0 {
            <small class={tone(change)}>"{if change > 0 { "↑" } else { "↓" }}{change.abs()}"</small>
          }
        </span>
        <div class="bar" style.height="{max(speed, 0) * 100 / @top}%"></div>
      </li>
    }
  </ol>
}
