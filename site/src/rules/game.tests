import ../story
import ./crane { Band, hatch }
import ./flock { leader }
import ./geometry { Point }
import ./hopes { Hope }
import ./journey { Tally }
import ./land { Kind, Place, stopovers }
import ./players { careless_moves, moves_for }
import ./samples { small_land }
import ./trip { Fate }

fn after_journeys(seed: Int, count: Int) -> Game {
  Game(seed).after(moves_for(seed, journeys: count))
}

test "moves that belong to another stage, or name no place, are refused" {
  var game = Game(1)
  expect not game.play(each(Move.migrate, Move.restore(2), Move.fly_to(coast), Move.fly_to(-1)))
  game = after_journeys(1, 1)
  expect not game.play(:fly_to(2)) and not game.play(:restore(99)) and not game.play(:restore(nest))
}

test "each season brings one more restoration" {
  var game = after_journeys(1, 1)
  [first, second, ..] = game.land.marshes() else panic("too few marshes")
  expect game.play(:restore(first)) and not game.play(:restore(second))
  expect game.play(:migrate) and game.play(:restore(second))
}

test "the flock repeats the led route, then shortens it, and outlives its founders" {
  game = after_journeys(1, 99)
  [led, repeated, .., latest] = game.journeys else panic("too few journeys")
  elder = leader(led.arrivals()) else panic("nobody arrived")
  expect repeated.plan?.path == elder.route.reversed()
  expect game.land.length(latest.course) < game.land.length(led.course) * 85 / 100
  expect stopovers(latest.course).count(stop => led.course.has(stop)) <= 4
  expect game.journeys.size == 19 and game.stage is :over and latest.date == last_autumn
  expect game.flock.size > 8 and latest.trips.all(trip => not trip.crane.is_founder())
}

// This follows every bird from outside, with a ledger of its own.
test "over a whole game, no bird appears or vanishes unexplained, or knows a place it never saw" {
  (seed, tend) = (each(1..5), each(true, false))
  var game = Game(seed), living = Set.of(game.flock.map(crane => crane.band.id))
  var seen = Set<(Size, PlaceId)>()
  for move in moves_for(seed, tend: tend) {
    if game.stage is :practice(_) and move is :fly_to(place) {
      for id in living { seen.add((id, place)) }
    }

    flown = game.journeys.size
    expect game.play(move)
    journey = game.journeys.get(flown) else continue
    expect journey.trips.map(trip => trip.crane.band.id) == living.keys().sorted()
    for trip in journey.trips {
      for stop in trip.crane.route { seen.add((trip.crane.band.id, stop)) }
      if trip.fate != :arrived { living.swap_remove(trip.crane.band.id) }
    }

    for crane in game.news.died_old { living.swap_remove(crane.band.id) }
    for crane in game.news.hatched { living.add(crane.band.id) }
    expect game.flock.map(crane => crane.band.id) == living.keys().sorted()
    for crane in game.flock {
      expect crane.memory.all((place, _) => place == nest or seen.has((crane.band.id, place)))
    }
  }
}

test "tending the marshes makes a flock at least twice as large" {
  seeds = [1, 2, 3, 4]
  tended = seeds.sum(seed => after_journeys(seed, 99).flock.size)
  neglected = seeds.sum(seed => Game(seed).after(moves_for(seed, tend: false)).flock.size)
  expect tended > 2 * neglected
}

test "a careless game ends only with its tenth year or its last bird, and no route loops" {
  seed = each(100..130)
  game = Game(seed).after(careless_moves(seed))
  expect game.journeys.size == 19 or game.flock.is_empty()
  expect not game.flock.any(crane => crane.is_founder())
  for journey in game.journeys {
    expect Set.of(journey.course).size == journey.course.size
    if journey.plan is some(flown) {
      expect leader(journey.trips.map(trip => trip.departed))?.band.id == flown.leader
    }
  }
}

// The tests from here on lose birds on an autumn plan that goes by A, B and C. M is a rich marsh.
const a: PlaceId = 2
const b: PlaceId = 3
const c: PlaceId = 4
const m: PlaceId = 5
const whole_plan: List<PlaceId> = [nest, a, b, c, coast]

// A is dry. From there it's 150 km to B, and then 200 to C and 200 to Winter Bay, or 320 straight.
// Unless it's placed, M is far out of sight.
fn country(km_to_a: F64, food_at_b: Food, m_at: Point = Point { x: 900.0 }) -> Land {
  sites: List<(Text, Kind, Food, Point)> = [
    ("Cradle Marsh", :home, :rich, Point { y: -km_to_a }),
    ("Winter Bay", :home, :rich, Point { y: 470.0 }),
    ("A", :marsh, :dry, Point {}),
    ("B", :marsh, food_at_b, Point { y: 150.0 }),
    ("C", :marsh, :rich, Point { x: 120.0, y: 310.0 }),
    ("M", :marsh, :rich, m_at),
  ]

  Land {
    ..small_land(),
    places: sites.map(((name, kind, food, at)) => Place { name, at, kind, food }),
  }
}

// A wild bird that has been to these places. One that has been nowhere is this summer's chick.
fn bird_of(id: Size, stops: [PlaceId]) -> Crane {
  var bird =
    hatch(Band { id, hatch_year: if stops.is_empty() { 2 } else { 0 }, lifespan: 9, parent: 99 })
  for stop in stops { bird.visit(stop, :fair) }
  bird
}

const greta = 6

fn eight_adults() -> List<Crane> {
  List.filled_by(8, id => bird_of(id, if id == greta { whole_plan } else { [nest, a, b, coast] }))
}

// Flies with one throw of the dice after another, until hunger or a bobcat takes just this bird,
// with this as its last stop, and no bird strays.
fn losing(id: Size, fate: Fate, last_stop: PlaceId, birds: [Crane], land: Land) -> Game {
  for seed in 0..5000 {
    game =
      staged(seed, Date { year: 2, season: :autumn }, whole_plan, birds, land).after([:migrate])
    trips = game.journeys[2].trips
    if trips[id].fate == fate
        and trips[id].last_stop() == last_stop
        and trips.count(trip => trip.fate is :settled | :exhausted | :caught) == 1
        and trips.all(trip => trip.crane.route.all(stop => game.journeys[2].course.has(stop))) {
      return game
    }
  }

  panic("that never happened")
}

fn report(game: Game) -> List<Text> {
  (journey, land) = (game.journeys[2], game.land)
  story.losses(journey, land) + story.forgotten(journey, land) + story.wanderings(journey, land)
}

test "a chick that loses its leader finishes the leg, and stays behind if there's food" {
  game = losing(0, :exhausted, a, [bird_of(0, whole_plan), bird_of(1, [])], country(350.0, :fair))
  journey = game.journeys[2]
  expect journey.trips[1].crane.memory.keys() == [nest, a, b]
  expect journey.tally() == Tally { departed: 2, arrived: 0, settled: 1, died: 1 }
  expect report(game) == [
    "Ada died of hunger after leaving A.",
    "Bram stayed behind at B.",
    "No bird that was left knew the way.",
  ]

  expect journey.track() == [nest, a, b] and game.stage is :over
  expect Hope.all.all(hope => hope.met_on(game.journeys, game.land) is none)
}

test "a chick that loses its leader dies on dry ground, lost and not starved" {
  game = losing(0, :exhausted, a, [bird_of(0, whole_plan), bird_of(1, [])], country(350.0, :dry))
  expect game.journeys[2].tally() == Tally { departed: 2, arrived: 0, settled: 0, died: 2 }
  expect report(game) == [
    "Ada died of hunger after leaving A.",
    "Bram died at B, lost.",
    "No bird that was left knew the way.",
  ]
}

test "a stop is left out once the only bird that knew it is lost" {
  game = losing(greta, :caught, a, eight_adults(), country(150.0, :fair))
  journey = game.journeys[2]
  expect game.flock.all(bird => bird.route == [nest, a, b, coast] and not bird.remembers(c))
  expect journey.tally() == Tally { departed: 8, arrived: 7, settled: 0, died: 1 }
  expect report(game)
    == ["Greta fell to a bobcat on dry ground at A.", "They left out C, which only Greta knew."]
  expect journey.track() == [nest, a, b, coast]
    and game.land.length(journey.track()) == 150 + 150 + 320
}

test "a leg that has begun is finished, though the only bird that knew its end is lost on it" {
  game = losing(greta, :exhausted, b, eight_adults(), country(150.0, :dry))
  expect game.flock.size == 7
    and game.flock.all(bird => bird.route == whole_plan and bird.remembers(c))
  expect report(game) == ["Greta died of hunger after leaving B."]
}

test "the unplanned landing is made only if its leg is still flown" {
  (m_at, course, flown) = each(
    (Point { x: 60.0, y: 230.0 }, [nest, a, b, m, c, coast], [nest, a, b, coast].list()),
    (Point { x: 60.0, y: 390.0 }, [nest, a, b, c, m, coast], [nest, a, b, coast].list()),
    (Point { x: 20.0, y: 75.0 }, [nest, a, m, b, c, coast], [nest, a, m, b, coast].list()),
  )

  game = losing(greta, :caught, a, eight_adults(), country(150.0, :fair, m_at: m_at))
  expect game.journeys[2].course == course
  expect game.flock.size == 7 and game.flock.all(bird => bird.route == flown)
  expect report(game)[1..] == ["They left out C, which only Greta knew."]
}

test "the birds are counted again before they leave the unplanned marsh" {
  land = country(300.0, :dry, m_at: Point { x: 60.0, y: 230.0 })
  game = losing(greta, :exhausted, b, eight_adults(), land)
  expect game.flock.size == 7 and game.flock.all(bird => bird.route == [nest, a, b, m, coast])
  expect report(game)[1..] == ["They left out C, which only Greta knew."]
}

test "a flock that loses its leader flies the whole plan, if another bird knows it" {
  birds = [bird_of(0, whole_plan), bird_of(1, whole_plan), bird_of(2, []), bird_of(3, [])]
  game = losing(0, :exhausted, a, birds, country(350.0, :fair))
  expect game.flock.size == 3 and game.flock.all(bird => bird.route == whole_plan)
  expect report(game) == ["Ada died of hunger after leaving A."]
}

// A game that's about to fly this path, after as many journeys as come before the date. Those went
// the same way, unless `led` gives another.
pub fn staged(
  seed: Int,
  date: Date,
  path: [PlaceId],
  birds: [Crane],
  land: Land,
  led: List<PlaceId>? = none,
) -> Game {
  var earlier = List<Journey>(), day = first_autumn
  while day != date {
    earlier.push(Journey(day, none, led else path, led else path, []))
    day = day.next()
  }

  leader_id = leader(birds)?.band.id else panic("there are no birds")
  Game {
    seed,
    land,
    flock: birds,
    date,
    stage: :wild(Plan { path, leader: leader_id, change: :repeat }),
    journeys: earlier,
    ever_hatched: birds.size,
  }
}

// This measures the distances for itself, and covers the homes, which the claims leave out.
test "over a whole game, no bird lands in a storm, or dies of one that its leg keeps clear of" {
  var downed = 0
  for seed in 1..=40 {
    game = Game(seed).after(moves_for(seed, tend: seed % 4 == 0))
    for journey in game.journeys {
      center = journey.plan?.storm()?.center else continue
      for trip in journey.trips {
        expect trip.crane.route.all(stop => game.land.at(stop).distance_to(center) > 200.0)
        if trip.fate != :downed { continue }
        leg = game.land.leg(trip.last_stop(), journey.way[trip.crane.route.size])
        expect leg.distance_to(center) <= 200.0
        downed += 1
      }
    }
  }

  expect downed > 0
}
