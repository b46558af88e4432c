import ../../src/naming { Seat }
import ./rider_badge { RiderBadge }
import ./rider_name { RiderName }

pub fn you_or_name(seat: Seat) -> Text {
  if seat.is_mine { "You" } else { seat.name }
}

// A rider in a list of class seat-chips. `children` follows their name.
pub view SeatChip(seat: Seat, is_current: Bool = false, children: view()) {
  <li class="seat-{seat.number}" aria-current={if is_current { "true" }}>
    <RiderBadge seat={seat}/>
    <b><RiderName name={you_or_name(seat)}/></b>
    children()
  </li>
}
