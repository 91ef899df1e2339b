// What the player can foresee of the next migration, and what restoring each marsh would change.
import ./crane { Crane }
import ./flock { is_remembered }
import ./land { Land, PlaceId, legs }
import ./migration { course, hunger }
import ./plan { Plan }

// The last `km` of this leg would be flown on an empty stomach.
pub data Shortfall { from: PlaceId, key to: PlaceId, km: Int }

pub data Forecast { course: List<PlaceId>, shortfalls: List<Shortfall> }

pub fn forecast(plan: Plan, flock: [Crane], land: Land) -> Forecast {
  path = course(plan, flock, land)
  hungry_km = hunger(path, flock, land)
  var shortfalls = List<Shortfall>()
  for i, (from, to) in legs(path) {
    if hungry_km[i] > 0 { shortfalls.push(Shortfall { from, to, km: hungry_km[i] }) }
  }

  Forecast { course: path, shortfalls }
}

pub fn Forecast.hungry_km(self) -> Int { @shortfalls.sum(shortfall => shortfall.km) }

// How the flock would come upon a restored marsh.
pub table Prospect | is_on_course: Bool {
  planned          | true
  in_sight         | true
  remembered       | false
  unknown          | false
  in_storm         | false
}

// `relief` is how many fewer kilometers would be flown hungry.
pub data Offer { key place: PlaceId, prospect: Prospect, relief: Int }

// An offer for each marsh that could be richer, with the most useful first.
pub fn offers(plan: Plan, flock: [Crane], land: Land) -> List<Offer> {
  hungry_km = forecast(plan, flock, land).hungry_km()
  var restored = copy land, found = List<Offer>()
  for place in land.marshes().filter(place => land.food(place) != :rich) {
    restored.places[place].food = :rich
    outcome = forecast(plan, flock, restored)
    restored.places[place].food = land.food(place)

    is_in_storm = plan.storm() is some(storm) and storm.covers(place, land)
    how = prospect(
      is_in_storm,
      plan.path.has(place),
      outcome.course.has(place),
      is_remembered(flock, place),
    )
    found.push(Offer { place, prospect: how, relief: hungry_km - outcome.hungry_km() })
  }

  found.sorted_by(
    offer => (
      -offer.relief,
      not offer.prospect.is_on_course,
      offer.prospect == :in_storm,
      land.food(offer.place).km,
      Int(offer.prospect),
    )
  )
}

table prospect(
  is_in_storm: Bool,
  is_planned: Bool,
  is_on_course: Bool,
  is_known: Bool,
) -> Prospect {
  true | _    | _    | _    => :in_storm
  _    | true | _    | _    => :planned
  _    | _    | true | _    => :in_sight
  _    | _    | _    | true => :remembered
  _    | _    | _    | _    => :unknown
}
