import avatar { Avatar }
import icons { Icon }
import ../../share/direction { without_controls }
import ../../src/naming { Seat }
import ./wording { cut_number }

// A circle in the seat's color, which stands for its rider on the board too.
pub view RiderBadge(seat: Seat) {
  if seat.rider is :robot(_) {
    <span class="avatar rider-badge seat-{seat.number}"><Icon name={icons.bot}/></span>
  } else {
    // Without its brackets, a number makes the second initial.
    (stem, number) = cut_number(seat.name)
    <Avatar
      name={without_controls(if number is some(digit) { "{stem} {digit}" } else { stem })}
      class="rider-badge seat-{seat.number}"
    />
  }
}
