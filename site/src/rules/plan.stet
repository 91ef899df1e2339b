// How a flock chooses its way. It starts from the route that its leader last flew, and dares one
// change to it at most, so a tradition wears smooth slowly.
import ./crane { Crane, chick_endurance }
import ./flock { belief, defers_to, is_remembered, leader }
import ./land { Food, Land, PlaceId, coast, legs, nest, stopovers }
import ./storm { Storm }
import ./way_round { StormResponse }

// Young birds tend to fall behind on a leg that's longer than this.
pub const easy_leg_km = 300

// The flock likes to land with this much flying still in it.
const spare_km = 20

pub type Change =
  | repeat
  | cut(stop: PlaceId)
  | swap(stop: PlaceId, other: PlaceId)
  | add(other: PlaceId, next: PlaceId)
  // The player has called them back to an old stop, which comes after this many of their own.
  | call(stop: PlaceId, at: Size)

// The whole way, from one home to the other, and how it differs from the leader's last route. It
// has a response just when a storm will blow during the journey, even one that it's clear of.
pub data Plan {
  path: List<PlaceId>,
  leader: Size,
  change: Change,
  storm_response: StormResponse? = none,
}

// The storm that will blow during the journey, if any.
pub fn Plan.storm(self) -> Storm? { @storm_response?.storm }

// Whether a storm will blow on this journey, and this leg touches it.
pub fn Plan.is_stormy(self, from: PlaceId, to: PlaceId, land: Land) -> Bool {
  @storm_response is some(response) and response.storm.touches(from, to, land)
}

// The way that they'd have gone in fair weather.
pub fn Plan.usual(self) -> List<PlaceId> { @storm_response?.usual else @path }

// Returns none if the flock has lost the memory of either home.
pub fn plan(flock: [Crane], land: Land, from: PlaceId, to: PlaceId, may_change: Bool) -> Plan? {
  claim (result is not none) == (is_remembered(flock, from) and is_remembered(flock, to))
  claim if result is some(made) {
    made.path.size >= 2 and made.path.first() == from and made.path.last() == to
  }

  // It plans only through places that at least one member remembers.
  claim if result is some(made) {
    every place in made.path {
      any crane in flock { crane.memory.has(place) }
    }
  }

  claim if result is some(made) {
    made.follows_leader_of(flock, from, to) and has_no_home_midway(made.path)
  }

  claim if result is some(made) { may_change or made.change == :repeat }
  claim if result is some(made) { made.storm() is none and made.change is not :call(_, _) }

  if not is_remembered(flock, from) or not is_remembered(flock, to) { return none }
  elder = try leader(flock)
  tradition = way_back(elder)
  change = if may_change { best_change(tradition, flock, land, from, to) } else { :repeat }
  Plan { path: [from] + changed(tradition, change) + [to], leader: elder.band.id, change }
}

// The stops of the journey that the player led that the flock can be called back to. One that they
// have all forgotten is gone, since they plan only through what they remember.
pub fn old_stops(led: [PlaceId], flock: [Crane]) -> List<PlaceId> {
  claim every stop: PlaceId { result.has(stop) == is_old_stop(stop, led, flock) }

  elder = leader(flock) else return []
  stopovers(led).filter(stop => not elder.route.has(stop) and is_remembered(flock, stop))
}

pub spec fn is_old_stop(stop: PlaceId, led: [PlaceId], flock: [Crane]) -> Bool {
  led.has(stop)
    and stop != nest
    and stop != coast
    and (any crane in flock { crane.memory.has(stop) })
    and leader(flock) is some(elder)
    and not elder.route.has(stop)
}

// The plan whose one change is to go back to this stop.
pub fn called_to(stop: PlaceId, flock: [Crane], land: Land, from: PlaceId, to: PlaceId) -> Plan {
  proved require is_remembered(flock, stop) and stop != nest and stop != coast
  proved require is_remembered(flock, from) and is_remembered(flock, to)
  claim result.path.size >= 2 and result.path.first() == from and result.path.last() == to
  claim every place in result.path {
    any crane in flock { crane.memory.has(place) }
  }

  claim result.follows_leader_of(flock, from, to) and has_no_home_midway(result.path)
  claim result.storm() is none and result.change.called() == stop
  claim goes_back_to(stop, result.path, flock, land, from, to)

  elder = leader(flock) else panic("there's no bird to call")
  tradition = way_back(elder)
  change = Change.call(stop, handiest_leg([from] + tradition + [to], stop, land))
  Plan { path: [from] + changed(tradition, change) + [to], leader: elder.band.id, change }
}

// The leg that a stop adds the fewest kilometers to, and the earliest of equals.
fn handiest_leg(path: [PlaceId], stop: PlaceId, land: Land) -> Size {
  claim result < path.size - 1 and is_handiest(result, path, stop, land)

  added = legs(path).map(((from, to)) => km_added(stop, from, to, land))
  least = added.min() else panic("a path has at least one leg")
  added.find(least) else panic("the least is one of them")
}

fn km_added(stop: PlaceId, from: PlaceId, to: PlaceId, land: Land) -> Int {
  land.km(from, stop) + land.km(stop, to) - land.km(from, to)
}

// Whether a path is the leader's last route, reversed, with this stop put in where it's handiest.
pub spec fn goes_back_to(
  stop: PlaceId,
  path: [PlaceId],
  flock: [Crane],
  land: Land,
  from: PlaceId,
  to: PlaceId,
) -> Bool {
  opaque

  elder = leader(flock) else return false
  way = [from] + way_back(elder) + [to]
  any leg in 0..way.size - 1 {
    path == way[..leg + 1] + [stop] + way[leg + 1..] and is_handiest(leg, way, stop, land)
  }
}

// Whether the stop would add more to every earlier leg, and no less to any later one.
spec fn is_handiest(leg: Int, path: [PlaceId], stop: PlaceId, land: Land) -> Bool {
  require 0 <= leg < path.size - 1

  added = range_list(0, path.size - 1).map(i => km_added(stop, path[i], path[i + 1], land))
  every other, km in added {
    if other < leg { added[leg] < km } else { added[leg] <= km }
  }
}

// Whether it retraces the route of the most experienced of these birds, apart from its one change
// and any storm.
pub spec fn Plan.follows_leader_of(self, flock: [Crane], from: PlaceId, to: PlaceId) -> Bool {
  any i, elder in flock {
    elder.band.id == @leader
      and (every j in 0..flock.size { defers_to(flock, j, i) })
      and @usual() == [from] + changed(way_back(elder), @change) + [to]
  }
}

pub spec fn has_no_home_midway(path: [PlaceId]) -> Bool {
  every i in 1..path.size - 1 { path[i] != nest and path[i] != coast }
}

fn way_back(crane: Crane) -> List<PlaceId> {
  claim result == crane.route.filter(stop => stop != nest and stop != coast).reversed()

  stopovers(crane.route).reversed()
}

pub fn Change.dropped(self) -> PlaceId? {
  match self {
    :cut(stop) | :swap(stop, _) => stop
    else => none
  }
}

pub fn Change.added(self) -> PlaceId? {
  match self {
    :swap(_, other) | :add(other, _) | :call(other, _) => other
    else => none
  }
}

pub fn Change.called(self) -> PlaceId? {
  if self is :call(stop, _) { stop } else { none }
}

spec fn Change.touches(self, stop: PlaceId) -> Bool { @dropped() == stop or @added() == stop }

fn changed(stops: [PlaceId], change: Change) -> List<PlaceId> {
  // No more than one stop is lost, and no more than one is new.
  claim every stop in stops { result.has(stop) or change.dropped() == stop }
  claim every stop in result { stops.has(stop) or change.added() == stop }
  claim if change == :repeat { result == stops }

  // The stops that it leaves alone keep their order.
  claim result.filter(stop => not change.touches(stop))
    == stops.filter(stop => not change.touches(stop))

  match change {
    :repeat => stops
    :cut(dropped) => stops.filter(stop => stop != dropped)
    :swap(dropped, other) => stops.map(stop => if stop == dropped { other } else { stop })
    :add(other, next) => {
      at = stops.find(next) else stops.size
      stops[..at] + [other] + stops[at..]
    }
    :call(stop, at) => stops[..at] + [stop] + stops[at..]
  }
}

fn best_change(stops: [PlaceId], flock: [Crane], land: Land, from: PlaceId, to: PlaceId) -> Change {
  claim if result.added() is some(place) {
    is_remembered(flock, place) and place != nest and place != coast
  }

  claim result is not :call(_, _)

  // Every route is weighed by what the flock believes, and not by the real food.
  claim before effort(_, _, foods) {
    every place, food in foods { food == (belief(flock, place)?.food else Food.dry) }
  }

  believed = believed_food(flock, land)
  options = changes(stops, stopovers(land.ids()), to).filter(change => is_thinkable(change, flock))
  best = options.min_by(
    change => round_trip_effort([from] + changed(stops, change) + [to], land, believed)
  )
  best else :repeat
}

pub fn believed_food(flock: [Crane], land: Land) -> List<Food> {
  land.ids().map(place => belief(flock, place)?.food else :dry)
}

// A route has to serve in both directions, or each spring would undo the autumn's change.
pub fn round_trip_effort(path: [PlaceId], land: Land, believed: [Food]) -> Int {
  effort(path, land, believed) + effort(path.reversed(), land, believed)
}

fn is_thinkable(change: Change, flock: [Crane]) -> Bool {
  is_remembered(flock, change.added() else return true)
}

// Every change that they could make by themselves. Repeating comes first, so that it wins a tie.
fn changes(stops: [PlaceId], places: [PlaceId], to: PlaceId) -> List<Change> {
  claim every change in result {
    if change.added() is some(place) { places.has(place) }
  }

  claim every change in result { change is not :call(_, _) }

  var found: List<Change> = [:repeat]
  for stop in stops { found.push(:cut(stop)) }
  for other in places.filter(place => not stops.has(place)) {
    found.push(:add(other, to))
    for stop in stops { found.extend([:swap(stop, other), :add(other, stop)]) }
  }

  found
}

// How hard a path would be for a chick, in kilometers, if the food is as the flock believes.
fn effort(path: [PlaceId], land: Land, believed: [Food]) -> Int {
  var total = 0, reserve = chick_endurance
  for (from, to) in legs(path) {
    km = land.km(from, to)
    hunger = max(km + spare_km - reserve, 0)
    total += km + 3 * hunger + max(km - easy_leg_km, 0) - appeal(believed[to])
    reserve = believed[to].refill(reserve - km, chick_endurance)
  }

  total
}

// How far out of its way a flock will go for a stop, even if it isn't hungry.
table appeal(food: Food) -> Int {
  :dry  => -25
  :thin => -12
  :fair => -4
  :rich => 6
}
