// The places that are under the pointer or have the focus, which the map and the journal pick out.
import ./rules/land { PlaceId }

// What pressing there would do. To `choose` a place is to fly to it or restore it, as a click on
// the map does.
pub type Purpose = choose | call

// A marsh can be offered for both, and the focus can be on one row while the pointer is on another.
pub var choice: PlaceId? = none
pub var call: PlaceId? = none

pub fn point_at(place: PlaceId?, purpose: Purpose) {
  match purpose {
    :choose => @choice = place
    :call => @call = place
  }
}

pub fn clear() { (@choice, @call) = (none, none) }
