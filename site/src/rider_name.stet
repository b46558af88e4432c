import ../../share/direction { isolated }
import ./wording { cut_number }

// A name on one line. If it has to be cut short, its number still shows.
pub view RiderName(name: Str) {
  (stem, number) = cut_number(name)

  <span class="rider-name">
    <span class="name-stem">{isolated(stem)}</span>
    if number is some(digit) { <span class="name-number">" ({digit})"</span> }
  </span>
}
