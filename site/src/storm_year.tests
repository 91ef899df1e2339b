// Plays year 5 on the land in lettered.tests, from the end of year 4 to the start of year 6.
import ./omens
import ./rules/crane { Crane }
import ./rules/forecast { forecast, offers }
import ./rules/game { Game, staged }
import ./rules/journey { Date, Journey, Tally }
import ./rules/land { Land, PlaceId, coast, nest }
import ./rules/lettered {
  a, ada, b, c, due_south, e, f, finn, flock_with_scout, g, h, lettered_land, m, over_b, p,
}
import ./rules/staging { plan_of, throw_dice_until }
import ./rules/trip { Fate }
import ./story { latest_report }

const round_the_west: List<PlaceId> = [nest, a, e, f, c, coast]
const straight_through: List<PlaceId> = [nest, a, c, coast]

data Year { spring: Game, autumn: Game, next_spring: Game }

fn Year.journey(self) -> Journey { @next_spring.journeys[8] }

fn Year.losses(self) -> List<(Size, Fate, PlaceId)> {
  @journey().trips
    .filter(trip => trip.fate != :arrived)
    .map(trip => (trip.crane.band.id, trip.fate, trip.last_stop()))
}

fn Year.journal(self) -> List<Text> {
  (plan, birds, land) = (plan_of(@autumn), @autumn.flock, @autumn.land)
  course = forecast(plan, birds, land).course
  [omens.response(plan, course, birds, land), omens.warning(plan, course, land)].filter_map(
    it => it
  )
}

// No bird is lost before autumn, the plans go by A, B and C with no unplanned landing, and the year
// turns out as it's wanted.
fn year_five(birds: [Crane], land: Land, is_wanted: fn(Year) -> Bool) -> Year {
  throw_dice_until(seed => {
    year_four = staged(seed, Date { year: 4, season: :autumn }, due_south, birds, land)
    expect year_four.storm is none
    spring = year_four.after([:migrate])
    autumn = spring.after([:migrate])
    if autumn.flock.size - autumn.news.hatched.size != birds.size { return none }
    if autumn.journeys[7].way != due_south.reversed() or plan_of(autumn).usual() != due_south {
      return none
    }

    if autumn.journeys[6].way != due_south { return none }
    year = Year { spring, autumn, next_spring: autumn.after([:migrate]) }
    if year.journey().course == plan_of(autumn).path and is_wanted(year) {
      some(year)
    } else {
      none
    }
  })
}

fn quiet_year() -> Year {
  land = lettered_land()
  year_five(flock_with_scout([e, f], land), land, year => {
    year.losses().is_empty()
      and not year.autumn.news.hatched.is_empty()
      and year.autumn.land.food(m) == :dry
  })
}

test "the storm is foretold in spring, stays where it is, and does no harm until autumn" {
  year = quiet_year()
  spring = year.spring
  expect spring.storm == over_b and year.autumn.storm == over_b and year.next_spring.storm is none
  expect omens.foretelling(over_b, plan_of(spring), spring.flock, spring.land)
    == "A storm will come in autumn, where the map shows it. They know a way round it, by E and F."
  expect spring.after([:restore(each(m, p))]).storm == over_b
  expect year.autumn.journeys[7].trips.all(
    trip => trip.fate == :arrived and trip.crane.route.has(b)
  )
}

test "they go round by what Finn remembers, and the way round outlives the storm" {
  year = quiet_year()
  expect plan_of(year.autumn).path == round_the_west
  expect year.journal() == [
    "The storm has come. They'll go round it by E and F, which Finn remembers. They'll skip B because of it.",
  ]
  expect year.journey().plan?.storm() == over_b and year.journey().track() == round_the_west
  expect year.autumn.land.length(year.journey().track()) == 1084
  expect latest_report(year.next_spring) == []
  expect year.next_spring.flock[8..].all(chick => chick.memory.keys() == round_the_west)

  next = plan_of(year.next_spring)
  expect next.path.filter(stop => next.change.added() != stop)
    == round_the_west.reversed().filter(stop => next.change.dropped() != stop)
  expect year.next_spring.flock[0].route == year.journey().way
}

test "the leader's word on the marshes decides the way round, though Finn knows better" {
  var land = lettered_land(), hearsay = lettered_land()
  for marsh in [e, f] {
    (land.places[marsh].food, hearsay.places[marsh].food) = (:rich, :dry)
  }

  for marsh in [g, h] { hearsay.places[marsh].food = :rich }
  var birds = flock_with_scout([e, f], land)
  for marsh in [e, f, g, h] { birds[ada].visit(marsh, hearsay.food(marsh)) }
  year = year_five(birds, land, _ => true)
  expect plan_of(year.autumn).path == [nest, a, g, h, c, coast]
  expect year.journal()[0].contains("by G and H, which Ada remembers.")
}

test "with no way round they're warned, and the report names those that the storm took" {
  land = lettered_land()
  year = year_five(flock_with_scout([e], land), land, it => {
    it.autumn.flock.size == 10 and it.losses().map(loss => loss.1) == [:downed, :downed, :downed]
  })

  expect plan_of(year.autumn).path == straight_through
  expect year.journal() == [
    "The storm has come. They'll skip B because of it.",
    "They know no way round from A to C, and will fly through the storm from A to C. Each bird has one chance in three of dying on that leg.",
  ]

  expect year.journey().tally() == Tally { departed: 10, arrived: 7, stayed: 0, died: 3 }
  dead = year.journey().trips.filter(trip => trip.fate != :arrived).map(trip => trip.crane)
  expect dead.all(bird => bird.route == [nest, a])
  expect latest_report(year.next_spring) == [
    "{dead[0].name()}, {dead[1].name()} and {dead[2].name()} died in the storm after leaving A.",
  ]
}

test "if Finn is lost, the rest leave out what only Finn knew, and meet the storm" {
  (fate, way, left_out): (Fate, List<PlaceId>, List<Text>) =
    each((:caught, straight_through, ["E", "F"]), (:exhausted, [nest, a, e, c, coast], ["F"]))

  var land = lettered_land()
  birds = flock_with_scout([e, f], land)
  land.places[a].food = :dry

  // An adult can't be hungry before E unless the homes are further off.
  if fate == :exhausted {
    (land.places[nest].at.y, land.places[coast].at.y) = (-50.0, 1050.0)
  }

  year = year_five(
    birds,
    land,
    it => it.losses().has((finn, fate, a)) and it.losses().any(loss => loss.1 == :downed),
  )
  expect plan_of(year.autumn).path == round_the_west and year.journey().way == way
  expect year.losses().all(((_, end, place)) => end != :downed or place == way[way.size - 3])
  expect story.forgotten(year.journey(), land)
    == left_out.map(name => "They left out {name}, which only Finn knew.")
}

test "a marsh in the storm can be restored but not landed at, and one that's clear of it can" {
  autumn = quiet_year().autumn
  offered = offers(plan_of(autumn), autumn.flock, autumn.land)
  expect offered.any(offer => offer.place == m and offer.prospect == :in_storm)
  (marsh, way): (PlaceId, List<PlaceId>) =
    each((m, round_the_west), (p, [nest, a, e, p, f, c, coast]))
  restored = autumn.after([:restore(marsh)])
  expect restored.land.food(marsh) == :rich and restored.storm == over_b
  expect restored.after([:migrate]).journeys[8].way == way
}

test "a kilometer decides whether E and F are a way round" {
  (east, path) = each((300.0, straight_through), (299.0, round_the_west))
  var land = lettered_land()
  for marsh in [e, f] { land.places[marsh].at.x = east }
  expect plan_of(year_five(flock_with_scout([e, f], land), land, _ => true).autumn).path == path
}
