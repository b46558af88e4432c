import ../../share/direction { isolated }
import ../../share/setup { Setup }
import ./wording { ride_of }

// The line above a ride's heading.
pub view GameCaption(setup: Setup, ride: Int) {
  <p class="caption">
    {isolated(setup.title)}
    if setup.is_match() { " · " <b>"Ride {ride_of(ride, setup.rides)}"</b> }
  </p>
}
