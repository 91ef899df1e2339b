// Loses birds on an autumn plan that goes by A, B and C, on the land in lettered.tests.
import ./rules/crane { Band, Crane, hatch }
import ./rules/game { Game, staged }
import ./rules/geometry { Point }
import ./rules/hopes { Hope }
import ./rules/journey { Date, Tally }
import ./rules/land { Food, Land, PlaceId, coast, nest }
import ./rules/lettered { a, b, c, due_south, lettered_land, m }
import ./rules/staging { throw_dice_until }
import ./rules/trip { Fate }
import ./story { latest_report }

// A is dry, and the rest of the way is moved. From A it's 150 km to B, and then 200 to C and 200 to
// Winter Bay, or 320 straight. If M is given a spot, it's moved there and made rich, to tempt them.
fn hard_going(km_to_a: F64, food_at_b: Food, m_from_a: Point? = none) -> Land {
  var land = lettered_land()
  land.places[a].food = :dry
  land.places[b].food = food_at_b
  land.places[nest].at = land.at(a) - Point { y: km_to_a }
  land.places[b].at = land.at(a) + Point { y: 150.0 }
  land.places[c].at = land.at(a) + Point { x: 120.0, y: 310.0 }
  land.places[coast].at = land.at(a) + Point { y: 470.0 }
  if m_from_a is some(spot) {
    land.places[m].at = land.at(a) + spot
    land.places[m].food = :rich
  }

  land
}

// One that has been nowhere is this summer's chick.
fn wild_bird(id: Size, stops: [PlaceId]) -> Crane {
  var bird =
    hatch(Band { id, hatch_year: if stops.is_empty() { 2 } else { 0 }, lifespan: 9, parent: 99 })
  for stop in stops { bird.visit(stop, :fair) }
  bird
}

const greta = 6

fn only_greta_knows_c() -> List<Crane> {
  List.filled_by(8, id => wild_bird(id, if id == greta { due_south } else { [nest, a, b, coast] }))
}

// The game after a journey on which hunger or a bobcat takes just this bird, with this as its last
// stop, and no bird strays.
fn losing(id: Size, fate: Fate, last_stop: PlaceId, birds: [Crane], land: Land) -> Game {
  throw_dice_until(seed => {
    game = staged(seed, Date { year: 2, season: :autumn }, due_south, birds, land).after([:migrate])
    trips = game.journeys[2].trips
    is_wanted = trips[id].fate == fate
      and trips[id].last_stop() == last_stop
      and trips.count(trip => trip.fate is :settled | :exhausted | :caught) == 1
      and trips.all(trip => trip.crane.route.all(stop => game.journeys[2].course.has(stop)))
    if is_wanted { some(game) } else { none }
  })
}

test "a chick that loses its leader finishes the leg, and stays behind if there's food" {
  game =
    losing(0, :exhausted, a, [wild_bird(0, due_south), wild_bird(1, [])], hard_going(350.0, :fair))
  journey = game.journeys[2]
  expect journey.trips[1].crane.memory.keys() == [nest, a, b]
  expect journey.tally() == Tally { departed: 2, arrived: 0, stayed: 1, died: 1 }
  expect latest_report(game) == [
    "Ada died of hunger after leaving A.",
    "Bram stayed behind at B.",
    "No bird that was left knew the way.",
  ]

  expect journey.track() == [nest, a, b] and game.stage is :over
  expect Hope.all.all(hope => hope.met_on(game.journeys, game.land) is none)
}

test "a chick that loses its leader dies on dry ground, lost and not starved" {
  game =
    losing(0, :exhausted, a, [wild_bird(0, due_south), wild_bird(1, [])], hard_going(350.0, :dry))
  expect game.journeys[2].tally() == Tally { departed: 2, arrived: 0, stayed: 0, died: 2 }
  expect latest_report(game) == [
    "Ada died of hunger after leaving A.",
    "Bram died at B, lost.",
    "No bird that was left knew the way.",
  ]
}

test "a stop is left out once the only bird that knew it is lost" {
  game = losing(greta, :caught, a, only_greta_knows_c(), hard_going(150.0, :fair))
  journey = game.journeys[2]
  expect game.flock.all(bird => bird.route == [nest, a, b, coast] and not bird.remembers(c))
  expect journey.tally() == Tally { departed: 8, arrived: 7, stayed: 0, died: 1 }
  expect latest_report(game)
    == ["Greta fell to a bobcat on dry ground at A.", "They left out C, which only Greta knew."]
  expect journey.track() == [nest, a, b, coast]
    and game.land.length(journey.track()) == 150 + 150 + 320
}

test "a leg that has begun is finished, though the only bird that knew its end is lost on it" {
  game = losing(greta, :exhausted, b, only_greta_knows_c(), hard_going(150.0, :dry))
  expect game.flock.size == 7
    and game.flock.all(bird => bird.route == due_south and bird.remembers(c))
  expect latest_report(game) == ["Greta died of hunger after leaving B."]
}

test "the unplanned landing is made only if its leg is still flown" {
  (m_from_a, course, flown) = each(
    (Point { x: 60.0, y: 230.0 }, [nest, a, b, m, c, coast], [nest, a, b, coast].list()),
    (Point { x: 60.0, y: 390.0 }, [nest, a, b, c, m, coast], [nest, a, b, coast].list()),
    (Point { x: 20.0, y: 75.0 }, [nest, a, m, b, c, coast], [nest, a, m, b, coast].list()),
  )

  game =
    losing(greta, :caught, a, only_greta_knows_c(), hard_going(150.0, :fair, m_from_a: m_from_a))
  expect game.journeys[2].course == course
  expect game.flock.size == 7 and game.flock.all(bird => bird.route == flown)
  expect latest_report(game)[1..] == ["They left out C, which only Greta knew."]
}

test "the birds are counted again before they leave the unplanned marsh" {
  land = hard_going(300.0, :dry, m_from_a: Point { x: 60.0, y: 230.0 })
  game = losing(greta, :exhausted, b, only_greta_knows_c(), land)
  expect game.flock.size == 7 and game.flock.all(bird => bird.route == [nest, a, b, m, coast])
  expect latest_report(game)[1..] == ["They left out C, which only Greta knew."]
}

test "a flock that loses its leader flies the whole plan, if another bird knows it" {
  birds = [wild_bird(0, due_south), wild_bird(1, due_south), wild_bird(2, []), wild_bird(3, [])]
  game = losing(0, :exhausted, a, birds, hard_going(350.0, :fair))
  expect game.flock.size == 3 and game.flock.all(bird => bird.route == due_south)
  expect latest_report(game) == ["Ada died of hunger after leaving A."]
}
