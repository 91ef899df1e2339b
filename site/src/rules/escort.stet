// The first journey, which the player leads one leg at a time.
import random { Rng }
import ./crane { Crane }
import ./journey { Journey, accounts_for, first_autumn }
import ./land { Land, PlaceId, coast, nest }
import ./school { Training }
import ./trip { Fate, Trip, set_out }

pub type Escort {
  pub readonly training: Training,
  pub readonly course: List<PlaceId>,
  pub readonly trips: List<Trip>,
}
  claim not @course.is_empty()
  // With a van following on the ground, every chick gets there when the ultralight does.
  claim every trip in @trips {
    trip.goal == coast
      and trip.fate == if @course.last() == coast { Fate.arrived } else { Fate.flying }
  }

pub fn Escort.new(chicks: [Crane], training: Training, land: Land) -> Escort {
  claim accounts_for(result.trips, chicks) and result.course == [nest]

  Escort { training, course: [nest], trips: chicks.map(chick => set_out(chick, land, nest, coast)) }
}

pub fn Escort.here(self) -> PlaceId { @course[@course.size - 1] }

// The ultralight never lands at a place twice, so it's offered none that would leave it cut off.
pub fn Escort.choices(self, land: Land) -> List<PlaceId> {
  linked = land.linked_to_coast(@training.range, @course)
  land.ids().filter(place => linked.has(place) and land.can_hop(@here(), place, @training.range))
}

pub fn Escort.too_hungry_for(self, place: PlaceId, land: Land) -> Int {
  @trips.count(trip => trip.reserve < land.km(@here(), place))
}

// A chick that's too hungry or too wary goes by van, and doesn't see this stop. With the sea in
// sight, they all fly the last leg.
pub fn Escort.fly_to(edit self, place: PlaceId, land: Land, edit rng: Rng) {
  proved require @here() != coast
  claim @course == old @course + [place]
  claim @trips.size == old @trips.size
  claim every i in 0..@trips.size { identical(@trips[i].departed, (old @trips)[i].departed) }

  km = land.km(@here(), place)
  for edit trip in @trips {
    drops_out = rng.below(100) < @training.balk_percent() or trip.reserve < km
    if drops_out and place != coast { trip.ride_in_van() } else { trip.land_at(place, km, land) }
  }

  @course.push(place)
}

// The chicks that missed the latest stop.
pub fn Escort.passengers(self) -> List<Crane> {
  @trips.filter(trip => trip.last_stop() != @here()).map(trip => trip.crane)
}

pub fn Escort.journey(self) -> Journey {
  proved require @here() == coast

  Journey(first_autumn, none, @course, @trips)
}
