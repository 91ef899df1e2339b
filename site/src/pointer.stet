// The places that are under the pointer or have the focus, which the map and the journal pick out.
import ./rules/land { PlaceId }

// What pressing there would do. To `choose` a place is to fly to it or restore it, as a click on
// the map does. A marsh can be offered for a `call` as well, so each purpose is pointed at apart.
pub type Purpose = choose | call

var pointed = Map<Purpose, PlaceId>()

pub fn place_to(purpose: Purpose) -> PlaceId? { @pointed.get(purpose) }

pub fn point_at(place: PlaceId, purpose: Purpose) { @pointed[purpose] = place }

pub fn leave(purpose: Purpose) { _ = @pointed.swap_remove(purpose) }

pub fn clear() { @pointed = Map() }
