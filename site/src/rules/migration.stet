// A journey that the cranes make on their own.
import random { Rng }
import ./crane { Crane }
import ./flock { belief, least_endurance }
import ./journey { Date, Journey, accounts_for }
import ./land { Land, PlaceId, legs }
import ./plan { Plan, easy_leg_km }
import ./trip { Fate, Trip, set_out }

// From the air, cranes can see a rich marsh this far to either side.
pub const sight_km = 120.0

const stray_km = 170

// A dry roost has no water to keep a bobcat off.
const dry_roost_risk = 0.012

const storm_risk = 1.0 / 3.0

pub fn migrate(flock: [Crane], plan: Plan, land: Land, date: Date, edit rng: Rng) -> Journey {
  proved require reaches_goal_last(plan.path)
  claim accounts_for(result.trips, flock)
  claim every trip in result.trips { plan.path.last() == trip.goal }
  claim identical(result.plan, plan) and result.date == date
  claim carries_out(result.course, plan, land)
  claim every trip in result.trips { trip.crane.recalls_truly(land) and trip.ends_plausibly(land) }
  claim keeps_together(result, plan, land)
  claim goes_by_memory(result, plan)
  claim every trip in result.trips { is_downed_fairly(trip, result.way, plan, land) }
  claim if plan.storm() is some(storm) and storm.spares(plan.path, land) {
    every trip in result.trips { storm.spares(trip.crane.route, land) }
  }

  path = course(plan, flock, land)
  goal = path[path.size - 1]
  var way: List<PlaceId> = [path[0]]
  var trips = flock.map(crane => set_out(crane, land, path[0], goal))
  prove reaches_goal_last(path)
  spec var reached = 0
  for i in 1..path.size {
    invariant accounts_for(trips, flock) and way.first() == path[0]
    invariant every trip in trips { is_under_way(trip, way, path, plan, land, date) }
    invariant every trip in trips { trip.fate != :arrived or i == path.size }
    invariant i < path.size or not is_known(goal, trips)
    invariant every stop in way { path.has(stop) }
    invariant 0 <= reached < i and way.last() == path[reached]
    invariant every passed in reached + 1..i {
      not plan.path.has(path[passed]) or not is_known(path[passed], trips)
    }

    invariant every leg in 1..way.size { is_remembered_leg(leg, way, trips, plan) }
    invariant every leg in 1..way.size { is_next_leg(leg, way, trips, path, plan) }

    if not is_known(goal, trips) { break }

    // The unplanned marsh is seen only from the leg between the stops on either side of it.
    is_next = if plan.path.has(path[i]) {
      is_known(path[i], trips)
    } else {
      way.last() == path[i - 1] and is_known(path[i + 1], trips)
    }

    if not is_next { continue }
    fly_together(edit trips, edit way, path[i], path, plan, land, date, edit rng)
    spec reached = i
  }

  spec aloft = trips
  strand(edit trips, land)

  // Stranding changes no route, so a bird that hadn't strayed still hasn't. That's what
  // `lands_clear` needs.
  prove every i, trip in trips {
    trip.keeps_to(way, path, land, may_stray: false)
      == aloft[i].keeps_to(way, path, land, may_stray: false)
  }

  // Nor does it change who set off on each leg, so what the loop showed of the legs still holds.
  prove every leg in 1..way.size {
    every place: PlaceId { was_known(place, leg, trips) == was_known(place, leg, aloft) }
  }

  prove every leg in 1..way.size { is_next_leg(leg, way, trips, path, plan) }
  proof lands_clear(trips, way, path, plan, land)
  Journey(date, plan, path, way, trips)
}

// With no strays, every landing is on the course, and neither its stops nor its marsh is in the
// storm.
proof fn lands_clear(trips: [Trip], way: [PlaceId], path: [PlaceId], plan: Plan, land: Land) {
  require carries_out(path, plan, land) and (every stop in way { path.has(stop) })
  require plan.storm() is none
    or (every trip in trips { trip.keeps_to(way, path, land, may_stray: false) })
  claim if plan.storm() is some(storm) and storm.spares(plan.path, land) {
    every trip in trips { storm.spares(trip.crane.route, land) }
  }
}

// What's true of each bird between one leg and the next.
spec fn is_under_way(
  trip: Trip,
  way: [PlaceId],
  path: [PlaceId],
  plan: Plan,
  land: Land,
  date: Date,
) -> Bool {
  band = trip.departed.band
  trip.keeps_to(
    way,
    path,
    land,
    plan.storm() is none and date.year - band.hatch_year <= 1 and band.id != plan.leader,
  )
    and is_downed_fairly(trip, way, plan, land)
    and trip.crane.recalls_truly(land)
    and trip.ends_plausibly(land)
    and not trip.fate.is_for_want_of_a_guide()
    and path.last() == trip.goal
}

// Every bird that's still traveling sets off for the same stop, whoever is lost on the way to it.
fn fly_together(
  edit trips: List<Trip>,
  edit way: List<PlaceId>,
  stop: PlaceId,
  path: [PlaceId],
  plan: Plan,
  land: Land,
  date: Date,
  edit rng: Rng,
) {
  proved require path.has(stop) and not way.is_empty()
  proved require every trip in trips {
    is_under_way(trip, way, path, plan, land, date) and trip.fate != :arrived
  }

  claim way == old way + [stop] and trips.size == old trips.size
  claim every i, trip in trips { identical(trip.departed, (old trips)[i].departed) }
  claim every trip in trips { is_under_way(trip, way, path, plan, land, date) }
  claim every trip in trips {
    trip.fate != if path.last() == stop { Fate.flying } else { Fate.arrived }
  }

  claim every leg in 1..old way.size {
    every place: PlaceId {
      was_known(place, leg, trips) == was_known(place, leg, old trips)
    }
  }

  claim every place: PlaceId {
    was_known(place, old way.size, trips) == is_known(place, old trips)
  }

  for edit trip in trips {
    if trip.fate != :flying { continue }
    if plan.is_stormy(trip.last_stop(), stop, land) and rng.chance(storm_risk) {
      trip.end_early(:downed)
      continue
    }

    may_stray =
      plan.storm() is none and trip.crane.age(date.year) <= 1 and trip.crane.band.id != plan.leader
    follow(edit trip, stop, path, may_stray, land, edit rng)
  }

  way.push(stop)
}

// Ends the trips of any birds that are left without the way home.
fn strand(edit trips: List<Trip>, land: Land) {
  claim trips.size == old trips.size
  claim every i, trip in trips {
    earlier = (old trips)[i]
    identical(trip.departed, earlier.departed)
      and identical(trip.crane, earlier.crane)
      and trip.goal == earlier.goal
      and trip.short_of == earlier.short_of
      and trip.fate
        == if earlier.fate != :flying {
          earlier.fate
        } else if can_stay(earlier, land) {
          Fate.stranded
        } else {
          Fate.lost
        }
  }

  for edit trip in trips {
    if trip.fate == :flying {
      trip.end_early(if can_stay(trip, land) { :stranded } else { :lost })
    }
  }
}

// Whether a bird that's still traveling remembers a place ahead. What it knew at takeoff is enough
// to go by, since even a stray never lands further along the course than the flock.
fn is_known(place: PlaceId, trips: [Trip]) -> Bool {
  trips.any(trip => trip.fate == :flying and trip.departed.remembers(place))
}

fn can_stay(trip: Trip, land: Land) -> Bool {
  land.is_marsh(trip.last_stop()) and land.food(trip.last_stop()) != :dry
}

// Whether a course has the plan's stops in order, and at most one more, which is a rich marsh
// that they can reach and leave without touching any storm.
pub spec fn carries_out(flown: [PlaceId], plan: Plan, land: Land) -> Bool {
  flown == plan.path
    or (flown.size == plan.path.size + 1
      and (any i in 1..plan.path.size {
        flown == plan.path[..i] + [flown[i]] + plan.path[i..]
          and land.is_marsh(flown[i])
          and land.food(flown[i]) == :rich
          and not plan.path.has(flown[i])
          and not plan.is_stormy(plan.path[i - 1], flown[i], land)
          and not plan.is_stormy(flown[i], plan.path[i], land)
      }))
}

// Whether every bird kept to the flock's way. A chick or a yearling may stray, unless it's the
// leader or a storm is blowing.
pub spec fn keeps_together(flown: Journey, plan: Plan, land: Land) -> Bool {
  every trip in flown.trips {
    band = trip.departed.band
    trip.keeps_to(
      flown.way,
      flown.course,
      land,
      plan.storm() is none and flown.date.year - band.hatch_year <= 1 and band.id != plan.leader,
    )
  }
}

// A bird dies in a storm only if one is blowing, and the leg that it set off on touches it.
pub spec fn is_downed_fairly(trip: Trip, way: [PlaceId], plan: Plan, land: Land) -> Bool {
  trip.fate != :downed
    or (way.get(trip.crane.route.size) is some(next)
      and plan.is_stormy(trip.last_stop(), next, land))
}

// Whether the flock went only where its birds remembered, and gave up only what they didn't.
pub spec fn goes_by_memory(flown: Journey, plan: Plan) -> Bool {
  flown.way.first() == flown.course.first()
    and (every leg in 1..flown.way.size {
      is_remembered_leg(leg, flown.way, flown.trips, plan)
        and is_next_leg(leg, flown.way, flown.trips, flown.course, plan)
    })
    and (every trip in flown.trips {
      not trip.fate.is_for_want_of_a_guide() or not trip.departed.remembers(trip.goal)
    })
}

// Whether one of the birds that set off on a leg remembered this place.
spec fn was_known(place: PlaceId, leg: Int, trips: [Trip]) -> Bool {
  any trip in trips { trip.set_off_on(leg) and trip.departed.memory.has(place) }
}

// Whether they remembered the home that they were bound for, and the leg's end if that was planned.
spec fn is_remembered_leg(leg: Int, way: [PlaceId], trips: [Trip], plan: Plan) -> Bool {
  require 0 < leg < way.size

  plan.path.last() is some(goal)
    and was_known(goal, leg, trips)
    and (not plan.path.has(way[leg]) or was_known(way[leg], leg, trips))
}

// Whether a leg goes on along the course, and passes over no planned stop that they remembered. It
// ends at the unplanned marsh only if they were flying between the stops on either side of that.
spec fn is_next_leg(
  leg: Int,
  way: [PlaceId],
  trips: [Trip],
  course: [PlaceId],
  plan: Plan,
) -> Bool {
  require 0 < leg < way.size

  any to in 1..course.size {
    any from in 0..to {
      course[from] == way[leg - 1]
        and course[to] == way[leg]
        and (plan.path.has(course[to])
          or (course[to - 1] == course[from]
            and course.get(to + 1) is some(beyond)
            and was_known(beyond, leg, trips)))
        and (every i in from + 1..to {
          not plan.path.has(course[i]) or not was_known(course[i], leg, trips)
        })
    }
  }
}

spec fn reaches_goal_last(path: [PlaceId]) -> Bool {
  path.size >= 2 and (every i in 1..path.size - 1 { path[i] != path[path.size - 1] })
}

// The plan, with an unplanned landing at the handiest rich marsh that takes the flock by surprise.
pub fn course(plan: Plan, flock: [Crane], land: Land) -> List<PlaceId> {
  claim plan.path.size <= result.size <= plan.path.size + 1
  claim result.first() == plan.path.first() and result.last() == plan.path.last()
  claim carries_out(result, plan, land)

  surprises = land.marshes().filter(marsh => {
    land.food(marsh) == :rich and belief(flock, marsh)?.food != :rich and not plan.path.has(marsh)
  })

  var best = plan.path, least_added = Int.max_value()
  for i in 1..plan.path.size {
    (from, to) = (plan.path[i - 1], plan.path[i])
    for marsh in surprises {
      if plan.is_stormy(from, marsh, land) or plan.is_stormy(marsh, to, land) { continue }
      added_km = land.length([from, marsh, to]) - land.km(from, to)
      if added_km < least_added and land.leg(from, to).distance_to(land.at(marsh)) <= sight_km {
        best = plan.path[..i] + [marsh] + plan.path[i..]
        least_added = added_km
      }
    }
  }

  best
}

// For each leg of a path, how far the weakest bird would have to fly on an empty stomach.
pub fn hunger(path: [PlaceId], flock: [Crane], land: Land) -> List<Int> {
  endurance = least_endurance(flock)
  var reserve = endurance, shortfalls = List<Int>()
  for (from, to) in legs(path) {
    shortfalls.push(max(land.km(from, to) - reserve, 0))
    reserve = land.food(to).refill(reserve - land.km(from, to), endurance)
  }

  shortfalls
}

// One bird's part in the flock's next leg. None strays on the leg that ends at home.
fn follow(
  edit trip: Trip,
  stop: PlaceId,
  path: [PlaceId],
  may_stray: Bool,
  land: Land,
  edit rng: Rng,
) {
  proved require trip.fate == :flying

  km = land.km(trip.last_stop(), stop)
  strays = may_stray and stop != trip.goal and rng.chance(stray_risk(km))
  next = if strays { refuge(stop, path, trip, land, edit rng) } else { stop }
  fly_leg(edit trip, next, land, edit rng)
}

fn stray_risk(km: Int) -> F64 { 0.03 + F64(max(km - easy_leg_km, 0)) / 500.0 }

// A bird that has lost the flock spends the night at another marsh nearby, and catches up next day.
fn refuge(missed: PlaceId, path: [PlaceId], trip: Trip, land: Land, edit rng: Rng) -> PlaceId {
  claim result == missed or (land.is_marsh(result) and not path.has(result))

  var nearby = land.marshes().filter(marsh => land.km(missed, marsh) <= stray_km)
  nearby.retain(marsh => not path.has(marsh) and not trip.crane.route.has(marsh))
  rng.choice(nearby) else missed
}

fn fly_leg(edit trip: Trip, to: PlaceId, land: Land, edit rng: Rng) {
  proved require trip.fate == :flying
  claim trip.ends_plausibly(land)

  // A bird that gives up or starves on this leg learns nothing of where it was going, though its
  // trip records that.
  claim if trip.fate.is_from_hunger() {
    identical(trip.crane, old trip.crane) and trip.short_of == to
  } else {
    trip.crane.has_stopped_at(to, old trip.crane, land)
  }

  // Hunger never stops a bird that has eaten enough for the leg.
  claim if trip.fate.is_from_hunger() { old trip.reserve < land.km((old trip).last_stop(), to) }

  km = land.km(trip.last_stop(), to)
  if rng.chance(hunger_risk(km - trip.reserve)) {
    fate: Fate = if can_stay(trip, land) and rng.chance(0.5) { :settled } else { :exhausted }
    trip.end_early(fate, short_of: to)
    return
  }

  trip.land_at(to, km, land)
  if land.food(to) == :dry and rng.chance(dry_roost_risk) { trip.end_early(:caught) }
}

fn hunger_risk(shortfall: Int) -> F64 {
  claim shortfall > 0 or result == 0.0

  (F64(shortfall) / 800.0).clamp(0.0, 0.25)
}
