import ./journey { Tally }
import ./land { coast, nest }
import ./samples { fen, mill, pan, pond, small_land, veteran }

const by_the_marshes = Plan { path: [nest, pond, fen, coast], leader: 0, change: :repeat }
const straight = Plan { path: [nest, coast], leader: 0, change: :repeat }

// One elder, and then birds that know only the nest. They're all chicks in year 1.
fn family(land: Land) -> List<Crane> {
  List.filled_by(200, id => veteran(id, if id == 0 { by_the_marshes.path } else { [] }, land))
}

fn flown(plan: Plan, land: Land, year: Int) -> Journey {
  var rng = random.new(1)
  migrate(family(land), plan, land, Date { year, season: :autumn }, edit rng)
}

test "grown birds that eat well and roost in water all arrive, together" {
  journey = flown(by_the_marshes, small_land(), 5)
  expect journey.tally() == Tally { departed: 200, arrived: 200, settled: 0, died: 0 }
  expect journey.arrivals().all(crane => crane.route == by_the_marshes.path)
}

test "a chick that strays learns its refuge, and not the stop that it missed" {
  birds = flown(by_the_marshes, Land { ..small_land(), places: moved_near_fen() }, 1).arrivals()
  strays = birds.filter(crane => crane.remembers(pan))
  expect 0 < strays.size < 20
  expect strays.all(crane => crane.memory.keys() == [nest, pond, pan, coast])
  expect birds.count(crane => crane.remembers(fen)) == birds.size - strays.size
}

fn moved_near_fen() -> List<land.Place> {
  var places = small_land().places
  places[pan].at.x = 40.0
  places
}

test "hunger ends some trips, and those birds learn nothing further on" {
  var land = small_land()
  land.places[fen].food = :thin
  expect hunger(by_the_marshes.path, family(land), land) == [0, 0, 300 - (360 - 256 + 110)]

  journey = flown(by_the_marshes, land, 5)
  expect journey.tally().settled > 0 and journey.tally().died > 0 and journey.tally().arrived > 140
  for trip in journey.trips {
    expect trip.last_stop() == if trip.fate == :arrived { coast } else { fen }
    expect trip.crane.remembers(coast) == (trip.fate == :arrived or trip.crane.band.id == 0)
  }
}

test "a hungry bird can't stay behind at the home that it left, or on dry ground" {
  var land = small_land()
  land.places[fen].food = :dry
  path: List<PlaceId> = each([nest, coast], [coast, nest], [nest, fen, coast], [nest, mill, coast])
  tally = flown(Plan { ..straight, path }, land, 5).tally()
  expect tally.died > 10 and tally.settled == 0
}

test "a flock drops in on a marsh that it didn't know, if that's rich and in sight" {
  var land = small_land()
  birds = family(land)
  expect course(straight, birds, land) == [nest, coast]
  land.places[pan].food = :rich
  land.places[pan].at.x = 120.0
  expect course(straight, birds, land) == [nest, pan, coast]
  land.places[pan].at.x = 121.0
  expect course(straight, birds, land) == [nest, coast]
}

test "a rich marsh is a surprise unless its most experienced witness remembers it as rich" {
  var land = small_land()
  land.places[pan].food = :rich
  land.places[pond].food = :thin
  (saw_it_dry, saw_it_rich) = (veteran(0, [pan], small_land()), veteran(0, [pan], land))
  expect course(straight, [saw_it_rich, veteran(1, [nest, pan], small_land())], land)
    == [nest, pan, coast]
  expect course(straight, [saw_it_dry, veteran(1, [nest, pan], land)], land) == [nest, coast]
}
