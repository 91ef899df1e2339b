import ./crane { Band, hatch }
import ./geometry { Point }
import ./journey { Tally }
import ./land { Food, coast, nest }
import ./samples { fen, long_way, mill, oak, pan, pond, small_land, veteran }
import ./lettered { a, c, due_south, e, f, flock_with_scout, lettered_land, m, over_b, p }
import ./trip { Fate }
import ./way_round { heed }

const by_the_marshes = Plan { path: [nest, pond, fen, coast], leader: 0, change: :repeat }
const straight = Plan { path: [nest, coast], leader: 0, change: :repeat }

// One elder, and then birds that know only the nest. They're all chicks in year 1.
fn family(land: Land) -> List<Crane> {
  List.filled_by(200, id => veteran(id, if id == 0 { by_the_marshes.path } else { [] }, land))
}

fn flown(plan: Plan, land: Land, year: Int) -> Journey {
  var rng = random.new(1)
  migrate(family(land), plan, land, Date { year, season: :autumn }, edit rng)
}

test "grown birds that eat well and roost in water all arrive, together" {
  journey = flown(by_the_marshes, small_land(), 5)
  expect journey.tally() == Tally { departed: 200, arrived: 200, stayed: 0, died: 0 }
  expect journey.arrivals().all(crane => crane.route == by_the_marshes.path)
}

test "a chick that strays learns its refuge, and not the stop that it missed" {
  birds = flown(by_the_marshes, Land { ..small_land(), places: moved_near_fen() }, 1).arrivals()
  strays = birds.filter(crane => crane.remembers(pan))
  expect 0 < strays.size < 20
  expect strays.all(crane => crane.memory.keys() == [nest, pond, pan, coast])
  expect birds.count(crane => crane.remembers(fen)) == birds.size - strays.size
}

fn moved_near_fen() -> List<land.Place> {
  var places = small_land().places
  places[pan].at.x = 40.0
  places
}

test "hunger ends some trips, and those birds learn nothing further on" {
  var land = small_land()
  land.places[fen].food = :thin
  expect hunger(by_the_marshes.path, family(land), land) == [0, 0, 300 - (360 - 256 + 110)]

  journey = flown(by_the_marshes, land, 5)
  expect journey.tally().stayed > 0 and journey.tally().died > 0 and journey.tally().arrived > 140
  for trip in journey.trips {
    expect trip.last_stop() == if trip.fate == :arrived { coast } else { fen }
    expect trip.crane.remembers(coast) == (trip.fate == :arrived or trip.crane.band.id == 0)
  }
}

// They leave the pond with 360 km of energy. The fen is 256 km away, and the pan is 420.
test "a stray that hunger stops falls short of its refuge, and the rest of the flock's stop" {
  var land = small_land()
  land.places[pan].at = land.at(fen) + Point { x: 57.0, y: 153.0 }
  land.places[fen].food = :dry
  birds = List.filled_by(4000, id => veteran(id, by_the_marshes.path, land))
  var rng = random.new(1)
  trips = migrate(birds, by_the_marshes, land, Date { year: 1, season: :autumn }, edit rng).trips
  hungry = trips.filter(trip => trip.fate is :settled | :exhausted)
  expect Set.of(hungry.map(trip => (trip.last_stop(), trip.short_of else nest))).keys().sorted()
    == [(pond, pan), (fen, coast), (pan, coast)]
  expect hungry.all(trip => trip.crane.remembers(pan) == (trip.last_stop() == pan))
}

test "a hungry bird can't stay behind at the home that it left, or on dry ground" {
  var land = small_land()
  land.places[fen].food = :dry
  path: List<PlaceId> = each([nest, coast], [coast, nest], [nest, fen, coast], [nest, mill, coast])
  tally = flown(Plan { ..straight, path }, land, 5).tally()
  expect tally.died > 10 and tally.stayed == 0
}

test "a flock drops in on a marsh that it didn't know, if that's rich and in sight" {
  var land = small_land()
  birds = family(land)
  expect course(straight, birds, land) == [nest, coast]
  land.places[pan].food = :rich
  land.places[pan].at.x = 120.0
  expect course(straight, birds, land) == [nest, pan, coast]
  land.places[pan].at.x = 121.0
  expect course(straight, birds, land) == [nest, coast]
}

test "a rich marsh is a surprise unless its most experienced witness remembers it as rich" {
  var land = small_land()
  land.places[pan].food = :rich
  land.places[pond].food = :thin
  (saw_it_dry, saw_it_rich) = (veteran(0, [pan], small_land()), veteran(0, [pan], land))
  expect course(straight, [saw_it_rich, veteran(1, [nest, pan], small_land())], land)
    == [nest, pan, coast]
  expect course(straight, [saw_it_dry, veteran(1, [nest, pan], land)], land) == [nest, coast]
}

// Each bird knows some of the places, and is a chick or else an adult.
type Stop = pond | mill | fen | oak | pan | coast
data Sketch { knows: List<Stop>, is_chick: Bool }
type Sketches = List<Sketch> where it.size <= 5

fn id_of(stop: Stop) -> PlaceId { [pond, mill, fen, oak, pan, coast][Int(stop)] }

// The birds that were still traveling after this many legs, with all that they knew by then.
fn travelers(journey: Journey, legs_flown: Int) -> List<(Trip, List<PlaceId>)> {
  journey.trips.filter_map(trip => {
    stops = trip.crane.route
    if stops.size <= legs_flown { return none }
    if stops.size == legs_flown + 1 and trip.fate is :caught | :arrived { return none }
    (trip, trip.departed.memory.keys() + stops[..legs_flown + 1])
  })
}

// Works the way out from the rules' words, given only which birds were lost, and when.
fn plain_way(journey: Journey, planned: [PlaceId]) -> List<PlaceId> {
  spotted = journey.course.find_where(stop => not planned.has(stop))
  var way: List<PlaceId> = [planned[0]], ahead = planned[1..].list()
  loop {
    known = travelers(journey, way.size - 1).flat_map(((_, places)) => places)
    if not known.has(coast) { return way }
    while not known.has(ahead[0]) { ahead.remove(0) }
    if spotted is some(at)
        and way.last() == journey.course[at - 1]
        and ahead[0] == journey.course[at + 1] {
      way.push(journey.course[at])
    } else {
      way.push(ahead.remove(0))
    }
  }
}

test "a flock goes only where the birds that are left remember, whoever is lost" (
  sketches: Sketches,
  foods: [Food; 3],
  seed: u32,
) {
  // Distances are doubled, so that many birds starve, and only the pan is near enough to stray to.
  var land = small_land(), rng = random.new(seed)
  for edit place in land.places { place.at = place.at * 2.0 }
  land.places[pan].at = land.at(fen) + Point { x: -100.0, y: -60.0 }
  for i, marsh in [pond, fen, pan] { land.places[marsh].food = foods[i] }

  var birds: List<Crane> = [veteran(0, long_way, land)]
  for sketch in sketches {
    var bird =
      hatch(Band { id: birds.size, hatch_year: if sketch.is_chick { 5 } else { 1 }, lifespan: 9 })
    for stop in sketch.knows { bird.visit(id_of(stop), :thin) }
    birds.push(bird)
  }

  for _ in 0..50 {
    journey = migrate(
      birds,
      Plan { ..straight, path: long_way },
      land,
      Date { year: 5, season: :autumn },
      edit rng,
    )
    way = plain_way(journey, long_way)
    expect journey.way == way
    for trip in journey.trips {
      for night, stop in trip.crane.route {
        expect stop == way[night] or (trip.crane.age(5) == 0 and not journey.course.has(stop))
      }
    }

    for (trip, _) in travelers(journey, way.size - 1) {
      has_food = trip.last_stop() != nest and land.food(trip.last_stop()) != :dry
      expect trip.fate == if has_food { Fate.stranded } else { Fate.lost }
    }

    expect journey.trips.count(trip => trip.fate is :stranded | :lost)
      == travelers(journey, way.size - 1).size
  }
}

// Only the first bird knows the mill. If it starves on the way to the pond, the rest fly 500 km
// from there to the fen, and not two legs of 250. That's 100 km hungry, which stops 12%, and 43%
// stray to the pan.
test "hunger and straying on a leg that leaves out a stop go by its real length" {
  var land = small_land()
  land.places[pond].at = Point { x: 0.0, y: 500.0 }
  land.places[mill].at = Point { x: 0.0, y: 750.0 }
  land.places[mill].food = :rich
  land.places[fen].at = Point { x: 0.0, y: 1000.0 }
  land.places[pan].at = Point { x: 50.0, y: 1000.0 }
  land.places[coast].at = Point { x: 0.0, y: 1100.0 }
  plan = Plan { ..straight, path: [nest, pond, mill, fen, coast] }
  birds = List.filled_by(
    400,
    id => veteran(id, if id == 0 { plan.path } else { [nest, pond, fen, oak, coast] }, land),
  )
  var left_out = 0
  for seed in 0..20 {
    var rng = random.new(seed)
    journey = migrate(birds, plan, land, Date { year: 1, season: :autumn }, edit rng)
    at_pond = journey.trips.filter(trip => trip.crane.route.has(pond))
    hungry_percent = 100 * at_pond.count(trip => trip.last_stop() == pond) / at_pond.size
    stray_percent = 100 * at_pond.count(trip => trip.crane.route.has(pan)) / at_pond.size
    if journey.way.has(mill) {
      expect hungry_percent == 0 and stray_percent < 10
    } else {
      expect 7 < hungry_percent < 25 and 25 < stray_percent < 50
      left_out += 1
    }
  }

  expect 0 < left_out < 20
}

fn in_the_storm(birds: [Crane], land: Land, year: Int = 5) -> Journey {
  var rng = random.new(1)
  plan = heed(over_b, Plan { ..straight, path: due_south }, birds, land)
  migrate(birds, plan, land, Date { year, season: :autumn }, edit rng)
}

// From A to C is 500 km, and these birds have 400 in them, so hunger stops one in eight.
test "a storm takes one in three of those that fly through it, and hunger is tried on the rest" {
  land = lettered_land()
  trips = in_the_storm(flock_with_scout([], land, count: 6000), land).trips
  downed = trips.filter(trip => trip.fate == :downed)
  expect 1900 < downed.size < 2100
  expect 440 < trips.count(trip => trip.fate is :settled | :exhausted) < 560
  expect downed.all(trip => trip.crane.route == [nest, a])
}

test "a bird that dies in the storm learns nothing of where it was going" {
  land = lettered_land()
  birds = List.filled_by(30, id => veteran(id, if id < 10 { due_south } else { [] }, land))
  chicks = in_the_storm(birds, land).trips[10..].filter(trip => trip.fate == :downed)
  expect not chicks.is_empty() and chicks.all(trip => trip.crane.memory.keys() == [nest, a])
}

test "on a way round, the storm harms none, and no chick strays" {
  var land = lettered_land()
  for marsh in [e, f] { land.places[marsh].food = :rich }
  journey = in_the_storm(flock_with_scout([e, f], land, count: 300), land, year: 1)
  expect journey.tally().arrived == 300
  expect journey.trips.all(trip => trip.crane.route == [nest, a, e, f, c, coast])

  // In fair weather, some would.
  var rng = random.new(1)
  fair = Plan { ..straight, path: journey.course }
  expect migrate(
    flock_with_scout([e, f], land, count: 300),
    fair,
    land,
    journey.date,
    edit rng,
  ).trips.any(trip => trip.crane.route != journey.course)
}

test "a rich marsh tempts them only if the legs to and from it are both clear" {
  var land = lettered_land()
  birds = flock_with_scout([e, f], land)
  plan = heed(over_b, Plan { ..straight, path: due_south }, birds, land)
  land.places[m].food = :rich
  expect course(Plan { ..plan, storm_response: none }, birds, land).has(m)
  expect course(plan, birds, land) == plan.path

  // Here it's just outside the storm, but the leg from it to the further of E and F isn't.
  land.places[m].at = Point { x: 320.0, y: each(400.0, 600.0) }
  expect not over_b.covers(m, land)
  on_one_leg = Plan { ..plan, path: [e, f] }
  expect course(Plan { ..on_one_leg, storm_response: none }, birds, land) == [e, m, f]
  expect course(on_one_leg, birds, land) == [e, f]

  land.places[p].food = :rich
  expect course(on_one_leg, birds, land) == [e, p, f]
}
