// The record of a finished migration.
import ./crane { Crane }
import ./land { PlaceId, coast, nest }
import ./plan { Plan }
import ./trip { Trip }

pub table Season | title: Str | heading: Str | from: PlaceId | to: PlaceId {
  spring         | "Spring"   | "north"      | coast         | nest
  autumn         | "Autumn"   | "south"      | nest          | coast
}

pub data Date { year: Int, season: Season }

pub const first_autumn = Date { year: 1, season: :autumn }

// How many migrations come before this one.
pub spec fn Date.ordinal(self) -> Int {
  2 * (@year - 1) - (if @season == :spring { 1 } else { 0 })
}

pub fn Date.next(self) -> Date {
  claim result.ordinal() == @ordinal() + 1

  // A journey starts from the home where the last one ended.
  claim result.season.from == @season.to

  match @season {
    :spring => Date { year: @year, season: :autumn }
    :autumn => Date { year: @year + 1, season: :spring }
  }
}

pub fn Date.title(self) -> Text { "{@season.title}, year {@year}" }

pub type Journey {
  pub readonly date: Date,
  // This is none for the journey that the ultralight led.
  pub readonly plan: Plan?,
  // What was set before takeoff, from home to home, which may include a stop that wasn't planned.
  pub readonly course: List<PlaceId>,
  // The home that the flock left, and each place on the course that it really set off for. It can
  // be that no bird flew all of it, so what's shown of a past journey is its `track`.
  pub readonly way: List<PlaceId>,
  pub readonly trips: List<Trip>,
}
  // Nobody is left in the air.
  claim every trip in @trips { trip.fate != :flying }

pub fn Journey.new(
  date: Date,
  take plan: Plan?,
  course: [PlaceId],
  way: [PlaceId],
  take trips: List<Trip>,
) -> Journey {
  proved require every trip in trips { trip.fate != :flying }

  Journey { date, plan, course, way, trips }
}

// Whether it's the first journey, on which the chicks followed the player.
pub fn Journey.was_led(self) -> Bool { @plan is none }

// The way that the journey really went. That's the ultralight's course, or else the route of the
// bird that got furthest, and of those the one that strayed least.
pub fn Journey.track(self) -> List<PlaceId> {
  claim if @plan is none or @trips.is_empty() {
    result == @course
  } else {
    any trip in @trips { trip.crane.route == result }
  }

  if @was_led() { return @course }
  routes = @trips.map(trip => trip.crane.route)
  routes.max_by(route => (route.size, route.count(stop => @course.has(stop)))) else @course
}

// The planned stops that the flock passed over. Those beyond where its journey ended don't count.
pub fn Journey.left_out(self) -> List<PlaceId> {
  planned = @plan?.path else return []
  furthest = @course.find_last_where(stop => @way.has(stop)) else return []
  @course[..furthest].filter(stop => planned.has(stop) and not @way.has(stop))
}

// Those that `stayed` behind either gave up or were stranded.
pub data Tally { departed: Int, arrived: Int, stayed: Int, died: Int }

pub fn Journey.tally(self) -> Tally {
  claim result.departed == @trips.size
  claim result.departed == result.arrived + result.stayed + result.died

  Tally {
    departed: @trips.size,
    arrived: @trips.count(trip => trip.fate == :arrived),
    stayed: @trips.count(trip => trip.fate is :settled | :stranded),
    died: @trips.count(trip => trip.fate is :exhausted | :downed | :caught | :lost),
  }
}

pub fn Journey.arrivals(self) -> List<Crane> {
  claim result.size == @tally().arrived
  claim every crane in result {
    any trip in @trips { trip.fate == :arrived and identical(trip.crane, crane) }
  }

  @trips.filter(trip => trip.fate == :arrived).map(trip => trip.crane)
}

// Whether there's one trip for each of these birds, in the same order, and no others.
pub spec fn accounts_for(trips: [Trip], flock: [Crane]) -> Bool {
  trips.size == flock.size and (every i in 0..flock.size { identical(trips[i].departed, flock[i]) })
}
