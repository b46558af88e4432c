// Pictures of the towers.
import ../../share/direction { isolated }
import ../../share/setup { Building, Row }

// Each is drawn in a box that's 100 wide and 300 high.
table outline(building: Building) -> Str {
  :clock   => "M18 300V128H26V72L50 30 74 72V128H82V300Z"
  :steps   => "M8 300V200H20V150H32V104H68V150H80V200H92V300Z"
  :mast    => "M24 300V96H42L48 62V14H52V62L58 96H76V300Z"
  :dome    => "M8 300V176H18A32 36 0 0 1 47 140V122H53V140A32 36 0 0 1 82 176H92V300Z"
  :wedge   => "M16 300V124L84 60V300Z"
  :tank    => "M12 300V160H46V148H42V122L58 108 74 122V148H70V160H88V300Z"
  :spire   => "M18 300V140H28V92H38L50 4 62 92H72V140H82V300Z"
  :twins   => "M8 300V96L25 78 42 96V150H58V96L75 78 92 96V300H58V164H42V300Z"
  :bullet  => "M20 300C8 210 14 110 50 62C86 110 92 210 80 300Z"
  :works   => "M6 300V204L28 184V204L50 184V204L70 186 73 124H85L88 204H94V300Z"
  :pyramid => "M8 300L46 64 50 40 54 64 92 300Z"
  :crown   => "M14 300V74H20V44L35 60 50 36 65 60 80 44V74H86V300Z"
}

// These are lines, which the style sheet dashes into panes.
table windows(building: Building) -> Str {
  :clock   => "M32 142V290M50 142V290M68 142V290"
  :steps   => "M42 118V290M58 118V290M27 178V290M73 178V290"
  :mast    => "M36 110V290M50 110V290M64 110V290"
  :dome    => "M23 192V290M41 192V290M59 192V290M77 192V290"
  :wedge   => "M31 138V290M50 118V290M69 98V290"
  :tank    => "M26 174V290M42 174V290M58 174V290M74 174V290"
  :spire   => "M41 110V290M59 110V290"
  :twins   => "M18 110V290M32 110V290M68 110V290M82 110V290"
  :bullet  => "M33 140V290M50 100V290M67 140V290"
  :works   => "M20 220V290M40 220V290M60 220V290M80 220V290"
  :pyramid => "M34 216V290M50 116V290M66 216V290"
  :crown   => "M27 90V290M42 90V290M58 90V290M73 90V290"
}

pub view TowerPicture(building: Building, is_lit: Bool = false) {
  <svg
    class="tower-picture shade-{Int(building) % 3}"
    class.lit={is_lit}
    viewBox="0 0 100 300"
    preserveAspectRatio="none"
    aria-hidden="true"
  >
    <path class="walls" d={outline(building)}/>
    <path class="windows" d={windows(building)}/>
    if building is :clock {
      <circle class="dial" cx="50" cy="98" r="16"/>
      <path class="hands" d="M50 86V98H41"/>
    }
  </svg>
}

// A row of towers that has no track yet.
pub view Skyline(towers: Row) {
  <ol class="skyline" aria-label="The towers, from the station">
    for place, tower in towers {
      <li>
        <div class="sky"><TowerPicture building={tower.building}/></div>
        <p><b>"{place + 1}"</b>" "<span>{isolated(tower.name)}</span></p>
      </li>
    }
  </ol>
}
