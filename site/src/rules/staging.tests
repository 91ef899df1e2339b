// Brings a game to the moment that a test is about, without playing it from the start.
import ./crane { Crane }
import ./game { Game, staged }
import ./journey { Date }
import ./land { PlaceId }
import ./lettered { due_south, flock_you_led, tended_land, your_way }
import ./plan { Plan }

// A test can't choose a bird's fate or the weather, so it tries one seed after another, until the
// attempt gives what it's after.
pub fn throw_dice_until<T>(attempt: fn(Int) -> T?) -> T {
  for seed in 0..20_000 {
    if attempt(seed) is some(wanted) { return wanted }
  }

  panic("that never happened")
}

pub fn plan_of(game: Game) -> Plan {
  :wild(plan) = game.stage else panic("there's no plan")
  plan
}

// Whether every bird flew all of the last plan, and the marshes are as they were.
pub fn was_uneventful(game: Game) -> Bool {
  latest = game.journeys[game.journeys.size - 1]
  latest.trips.all(trip => trip.fate == :arrived and latest.plan?.path == trip.crane.route)
    and game.land == tended_land()
}

// The season after they fly this route on this date, in a game where you led them `your_way`. The
// journey was uneventful, a summer brought chicks, and the game is as it's wanted.
pub fn season_after(
  date: Date,
  route: [PlaceId],
  birds: [Crane],
  is_wanted: fn(Game) -> Bool,
) -> Game {
  throw_dice_until(seed => {
    game = staged(seed, date, route, birds, tended_land(), led: your_way).after([:migrate])
    has_bred = date.season == :autumn or not game.news.hatched.is_empty()
    if was_uneventful(game) and has_bred and is_wanted(game) { some(game) } else { none }
  })
}

pub fn autumn(
  year: Int = 3,
  last_route: [PlaceId] = due_south.reversed(),
  birds: [Crane] = flock_you_led(),
) -> Game {
  season_after(Date { year, season: :spring }, last_route, birds, _ => true)
}

pub fn spring(year: Int, last_route: [PlaceId] = due_south) -> Game {
  season_after(Date { year: year - 1, season: :autumn }, last_route, flock_you_led(), _ => true)
}
