// Compares the journeys that the cranes make with the one that the player led, which is the first.
import ./journey { Journey }
import ./land { Land, PlaceId, stopovers }

// The player's stops, less any that every chick missed by riding in the van.
pub fn taught(led: Journey) -> List<PlaceId> {
  stopovers(led.course).filter(stop => led.trips.any(trip => trip.crane.remembers(stop)))
}

// The player's stops that are still on this journey.
pub fn inherited(journey: Journey, led: Journey) -> List<PlaceId> {
  stopovers(journey.track()).filter(stop => led.course.has(stop))
}

// One place's part in the tradition: whether each journey stopped there.
pub data Thread { key place: PlaceId, is_yours: Bool, visits: List<Bool> }

// A thread for every place where the flock has stopped, from north to south.
pub fn threads(journeys: [Journey], land: Land) -> List<Thread> {
  tracks = journeys.map(journey => journey.track())
  var used = stopovers(land.ids()).filter(place => tracks.any(track => track.has(place)))
  used.sort_with((a, b) => land.at(a).y < land.at(b).y)
  used.map(place => {
    visits = tracks.map(track => track.has(place))
    Thread { place, is_yours: visits[0], visits }
  })
}
