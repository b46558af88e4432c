import avatar { Avatar }
import icons { Icon }
import ../../src/games { Seat }

// A circle in the seat's color, which stands for its rider on the board too.
pub view RiderBadge(seat: Seat) {
  if seat.rider is :robot(_) {
    <span class="avatar rider-badge seat-{seat.number}"><Icon name={icons.bot}/></span>
  } else {
    <Avatar name={seat.name} class="rider-badge seat-{seat.number}"/>
  }
}
