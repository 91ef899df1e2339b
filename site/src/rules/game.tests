import ./flock { leader }
import ./land { stopovers }
import ./players { careless_moves, moves_for }

// A game that's about to fly this path, after as many journeys as come before the date. Those went
// the same way, unless `led` gives another.
//
// Only game.stet and this file can set a Game's fields, so this is here and not in staging.tests
// with the helpers that use it.
pub fn staged(
  seed: Int,
  date: Date,
  path: [PlaceId],
  birds: [Crane],
  land: Land,
  led: List<PlaceId>? = none,
) -> Game {
  var earlier = List<Journey>(), day = first_autumn
  while day != date {
    earlier.push(Journey(day, none, led else path, led else path, []))
    day = day.next()
  }

  leader_id = leader(birds)?.band.id else panic("there are no birds")
  Game {
    seed,
    land,
    flock: birds,
    date,
    stage: :wild(Plan { path, leader: leader_id, change: :repeat }),
    journeys: earlier,
    ever_hatched: birds.size,
  }
}

fn after_journeys(seed: Int, count: Int) -> Game {
  Game(seed).after(moves_for(seed, journeys: count))
}

test "moves that belong to another stage, or name no place, are refused" {
  var game = Game(1)
  expect not game.play(each(Move.migrate, Move.restore(2), Move.fly_to(coast), Move.fly_to(-1)))
  game = after_journeys(1, 1)
  expect not game.play(:fly_to(2)) and not game.play(:restore(99)) and not game.play(:restore(nest))
}

test "each season brings one more restoration" {
  var game = after_journeys(1, 1)
  [first, second, ..] = game.land.marshes() else panic("too few marshes")
  expect game.play(:restore(first)) and not game.play(:restore(second))
  expect game.play(:migrate) and game.play(:restore(second))
}

test "the flock repeats the led route, then shortens it, and outlives its founders" {
  game = after_journeys(1, 99)
  [led, repeated, .., latest] = game.journeys else panic("too few journeys")
  elder = leader(led.arrivals()) else panic("nobody arrived")
  expect repeated.plan?.path == elder.route.reversed()
  expect game.land.length(latest.course) < game.land.length(led.course) * 85 / 100
  expect stopovers(latest.course).count(stop => led.course.has(stop)) <= 4
  expect game.journeys.size == 19 and game.stage is :over and latest.date == last_autumn
  expect game.flock.size > 8 and latest.trips.all(trip => not trip.crane.is_founder())
}

// This follows every bird from outside, with a ledger of its own.
test "over a whole game, no bird appears or vanishes unexplained, or knows a place it never saw" {
  (seed, tend) = (each(1..5), each(true, false))
  var game = Game(seed), living = Set.of(game.flock.map(crane => crane.band.id))
  var seen = Set<(Size, PlaceId)>()
  for move in moves_for(seed, tend: tend) {
    if game.stage is :practice(_) and move is :fly_to(place) {
      for id in living { seen.add((id, place)) }
    }

    flown = game.journeys.size
    expect game.play(move)
    journey = game.journeys.get(flown) else continue
    expect journey.trips.map(trip => trip.crane.band.id) == living.keys().sorted()
    for trip in journey.trips {
      for stop in trip.crane.route { seen.add((trip.crane.band.id, stop)) }
      if trip.fate != :arrived { living.swap_remove(trip.crane.band.id) }
    }

    for crane in game.news.died_old { living.swap_remove(crane.band.id) }
    for crane in game.news.hatched { living.add(crane.band.id) }
    expect game.flock.map(crane => crane.band.id) == living.keys().sorted()
    for crane in game.flock {
      expect crane.memory.all((place, _) => place == nest or seen.has((crane.band.id, place)))
    }
  }
}

test "tending the marshes makes a flock at least twice as large" {
  seeds = [1, 2, 3, 4]
  tended = seeds.sum(seed => after_journeys(seed, 99).flock.size)
  neglected = seeds.sum(seed => Game(seed).after(moves_for(seed, tend: false)).flock.size)
  expect tended > 2 * neglected
}

test "a careless game ends only with its tenth year or its last bird, and no route loops" {
  seed = each(100..130)
  game = Game(seed).after(careless_moves(seed))
  expect game.journeys.size == 19 or game.flock.is_empty()
  expect not game.flock.any(crane => crane.is_founder())
  for journey in game.journeys {
    expect Set.of(journey.course).size == journey.course.size
    if journey.plan is some(flown) {
      expect leader(journey.trips.map(trip => trip.departed))?.band.id == flown.leader
    }
  }
}

// This measures the distances for itself, and covers the homes, which the claims leave out.
test "over a whole game, no bird lands in a storm, or dies of one that its leg keeps clear of" {
  var downed = 0
  for seed in 1..=40 {
    game = Game(seed).after(moves_for(seed, tend: seed % 4 == 0))
    for journey in game.journeys {
      center = journey.plan?.storm()?.center else continue
      for trip in journey.trips {
        expect trip.crane.route.all(stop => game.land.at(stop).distance_to(center) > 200.0)
        if trip.fate != :downed { continue }
        leg = game.land.leg(trip.last_stop(), journey.way[trip.crane.route.size])
        expect leg.distance_to(center) <= 200.0
        downed += 1
      }
    }
  }

  expect downed > 0
}
