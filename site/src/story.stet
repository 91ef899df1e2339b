// Tells what happened, in sentences. What is still to come is in omens.stet.
import ./rules/crane { Crane }
import ./rules/flock { leader }
import ./rules/game { Game }
import ./rules/hopes { Hope }
import ./rules/journey { Journey }
import ./rules/land { Land }
import ./rules/trip { Trip }
import ./words { listed, names, place_names }

// Names every bird that didn't arrive, and says what became of it.
pub fn losses(journey: Journey, land: Land) -> List<Text> {
  var by_ending = Map<Text, List<Crane>>()
  for trip in journey.trips {
    if ending(trip, land) is some(words) { by_ending.get_or_insert(words, []).push(trip.crane) }
  }

  by_ending.map((words, cranes) => "{names(cranes)} {words}.")
}

fn ending(trip: Trip, land: Land) -> Text? {
  place = land.name(trip.last_stop())
  match trip.fate {
    :settled => "gave up the journey, and stayed at {place}"
    :exhausted => "died of hunger after leaving {place}"
    :downed => "died in the storm after leaving {place}"
    :caught => "fell to a bobcat on dry ground at {place}"
    :stranded => "stayed behind at {place}"
    :lost => "died at {place}, lost"
    :flying | :arrived => none
  }
}

// Says what the flock no longer knew, once some of its birds were lost.
pub fn forgotten(journey: Journey, land: Land) -> List<Text> {
  birds = journey.trips.map(trip => trip.departed)
  var lines = journey.left_out().map(stop => {
    "They left out {land.name(stop)}, which only {names(birds.filter(bird => bird.remembers(stop)))} knew."
  })

  if journey.trips.any(trip => trip.fate is :stranded | :lost) {
    lines.push("No bird that was left knew the way.")
  }

  lines
}

// Names the chicks that missed a stop of the journey that the player led.
pub fn van_riders(journey: Journey) -> List<Text> {
  if not journey.was_led() { return [] }
  riders = journey.arrivals().filter(crane => crane.route != journey.course)
  if riders.is_empty() { [] } else { ["{names(riders)} rode part of the way in the van."] }
}

// Names the birds that stopped at a marsh off the course, or were lost on the way to one.
pub fn strays(journey: Journey, land: Land) -> List<Text> {
  tales = journey.trips.filter_map(trip => {
    refuges = trip.crane.route.filter(stop => not journey.course.has(stop))
    var ways = List<Text>()
    if not refuges.is_empty() {
      ways.push("to {refuges.map(stop => "{land.name(stop)}").join(" then ")}")
    }

    if trip.short_of is some(marsh) and not journey.course.has(marsh) {
      ways.push("toward {land.name(marsh)}")
    }

    if ways.is_empty() { none } else { "{trip.crane.name()} {ways.join(" then ")}" }
  })

  if tales.is_empty() { [] } else { ["Strayed on the way: {listed(tales)}."] }
}

// A plan starts from the leader's own route, which the van or a stray night may have made different
// from the flock's.
pub fn leaders_missed_stops(game: Game) -> Text? {
  (elder, latest) = (try leader(game.flock), try game.journeys.last())
  missed = latest.way.filter(stop => not elder.route.has(stop))
  refuges = elder.route.filter(stop => not latest.way.has(stop))
  if missed.is_empty() { return none }

  strayed = if refuges.is_empty() {
    ""
  } else {
    ", and strayed to {place_names(refuges, game.land)}"
  }

  "Last time, it missed {place_names(missed, game.land)}{strayed}."
}

// What has happened since the last journey. Only the marshes on its way are worth a mention.
pub fn news(game: Game) -> List<Text> {
  var lines = List<Text>()
  journey = game.journeys.last() else return lines
  if not game.news.hatched.is_empty() {
    lines.push("{names(game.news.hatched)} hatched this summer.")
  }

  if not game.news.died_old.is_empty() {
    lines.push("{names(game.news.died_old)} died of old age over the winter.")
  }

  had_founders = journey.trips.any(trip => trip.crane.is_founder())
  if had_founders
      and not game.flock.is_empty()
      and not game.flock.any(crane => crane.is_founder()) {
    lines.push("No bird in the flock remembers you now.")
  }

  for hope in Hope.all {
    if hope.met_on(game.journeys, game.land) == journey.date { lines.push("★ {hope.title}.") }
  }

  shifts = game.news.shifts
    .filter(shift => journey.way.has(shift.place))
    .map(shift => { "{game.land.name(shift.place)} is now {shift.now.name}" })

  if not shifts.is_empty() { lines.push("{listed(shifts)}.") }
  lines
}
