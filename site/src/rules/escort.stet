// The first journey, which the player leads one leg at a time.
import random { Rng }
import ./crane { Crane }
import ./journey { Journey, accounts_for, first_autumn }
import ./land { Land, PlaceId, coast, nest }
import ./school { Training }
import ./trip { Fate, Trip, set_out }

pub type Escort {
  pub readonly training: Training,
  pub readonly course: List<PlaceId>,
  pub readonly trips: List<Trip>,
}
  claim not @course.is_empty()
  // With a van following on the ground, every chick gets there when the ultralight does.
  claim every trip in @trips {
    trip.goal == coast
      and trip.fate == if @course.last() == coast { Fate.arrived } else { Fate.flying }
  }
  claim if @course.has(coast) { @course.last() == coast }
  claim every trip in @trips { trip.crane.route[0] == nest }
  // A chick stops only where the ultralight does.
  claim every trip in @trips {
    every stop in trip.crane.route { @course.has(stop) }
  }
  claim every trip in @trips {
    if trip.crane.route.has(@here()) { trip.last_stop() == @here() }
  }

pub fn Escort.new(chicks: [Crane], training: Training, land: Land) -> Escort {
  claim accounts_for(result.trips, chicks) and result.course == [nest]

  Escort { training, course: [nest], trips: chicks.map(chick => set_out(chick, land, nest, coast)) }
}

pub fn Escort.here(self) -> PlaceId { @course[@course.size - 1] }

// The ultralight never lands at a place twice, so it's offered none that would leave it cut off.
pub fn Escort.choices(self, land: Land) -> List<PlaceId> {
  claim every place in result { not @course.has(place) }

  linked = land.linked_to_coast(@training.range, @course)
  land.ids().filter(place => linked.has(place) and land.can_hop(@here(), place, @training.range))
}

pub fn Escort.too_hungry_for(self, place: PlaceId, land: Land) -> Int {
  @trips.count(trip => trip.reserve < land.km(@here(), place))
}

pub fn Escort.fly_to(edit self, place: PlaceId, land: Land, edit rng: Rng) {
  proved require @here() != coast and not @course.has(place)
  claim @course == old @course + [place]
  claim @trips.size == old @trips.size
  claim every i in 0..@trips.size { identical(@trips[i].departed, (old @trips)[i].departed) }

  // Each chick either lands here or learns nothing at all, and one that's too hungry doesn't land.
  claim every i, trip in @trips {
    earlier = (old @trips)[i]
    if trip.crane.route.has(place) {
      trip.crane.has_stopped_at(place, earlier.crane, land)
        and (place == coast or earlier.reserve >= land.km((old self).here(), place))
    } else {
      identical(trip.crane, earlier.crane)
    }
  }

  km = land.km(@here(), place)
  for edit trip in @trips {
    balks = rng.below(100) < @training.balk_percent()
    fly_or_ride(edit trip, place, km, balks, land)
  }

  @course.push(place)
}

// A chick that's too hungry or too wary goes by van, and doesn't see this stop. With the sea in
// sight, they all fly the last leg.
fn fly_or_ride(edit trip: Trip, place: PlaceId, km: Int, balks: Bool, land: Land) {
  proved require trip.fate == :flying
  claim if place == coast or (not balks and old trip.reserve >= km) {
    trip.crane.has_stopped_at(place, old trip.crane, land)
  } else {
    identical(trip.crane, old trip.crane)
  }

  drops_out = balks or trip.reserve < km
  if drops_out and place != coast { trip.ride_in_van() } else { trip.land_at(place, km, land) }
}

// The chicks that missed the latest stop.
pub fn Escort.passengers(self) -> List<Crane> {
  claim identical(
    result,
    @trips.filter(trip => not trip.crane.route.has(@here())).map(trip => trip.crane),
  )

  @trips.filter(trip => trip.last_stop() != @here()).map(trip => trip.crane)
}

pub fn Escort.journey(self) -> Journey {
  proved require @here() == coast

  Journey(first_autumn, none, @course, @course, @trips)
}
