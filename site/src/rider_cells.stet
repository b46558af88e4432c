// The two cells that begin a rider's row, in the standings and on the scoreboard.
import icons { Icon }
import ../../src/naming { Seat }
import ./rider_badge { RiderBadge }
import ./wording { ordinal }

// `children` is their name, which one table wraps and the other cuts short.
pub view RiderCell(seat: Seat, children: view()) {
  <span class="rider">
    <RiderBadge seat={seat}/><b>children()</b>
    if seat.is_mine { <span class="badge">"You"</span> }
  </span>
}

// First place turns its row gold, and has a trophy once it can't be lost.
pub view PlaceCell(rank: Int, is_final: Bool) {
  <span class="rank" class.leader={rank == 1}>
    {ordinal(rank)}
    if rank == 1 and is_final { <Icon name={icons.trophy}/> }
  </span>
}
