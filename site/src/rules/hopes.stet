// What there is to aim for in ten years.
import ./journey { Date, Journey }
import ./land { Land, coast, nest, stopovers }
import ./storm { last_storm_year }
import ./tradition { inherited }

pub table Hope | title: Str {
  taught       | "A wild chick reaches Winter Bay"
  thriving     | "Thirty cranes arrive together"
  outlived     | "A flock that never knew you finds the way"
  their_own    | "Most of their stops are their own, and not yours"
  straight     | "The route is at most 10% longer than a straight line"
  weathered    | "Every crane comes through the last storm"
}

// The date of the first journey that met this hope.
pub fn Hope.met_on(self, journeys: [Journey], land: Land) -> Date? {
  journeys.first_where(journey => @is_met_by(journey, journeys[0], land))?.date
}

fn Hope.is_met_by(self, journey: Journey, led: Journey, land: Land) -> Bool {
  arrived = journey.tally().arrived
  if arrived == 0 { return false }
  match self {
    :taught => journey.trips.any(trip => trip.fate == :arrived and not trip.crane.is_founder())
    :thriving => arrived >= 30
    :outlived => journey.trips.all(trip => not trip.crane.is_founder())
    :their_own => 2 * inherited(journey, led).size < stopovers(journey.track()).size
    :straight => 10 * land.length(journey.track()) <= 11 * land.km(nest, coast)
    :weathered => journey.date == Date { year: last_storm_year, season: :autumn }
      and arrived == journey.trips.size
  }
}
