// Calls the flock back in year 5, on the land in lettered.tests.
import ./omens
import ./rules/forecast { forecast }
import ./rules/game { Game }
import ./rules/journey { Date }
import ./rules/land { coast, nest }
import ./rules/lettered { a, b, c, due_south, e, f, flock_you_led, over_b, t }
import ./rules/staging { plan_of, season_after, spring, was_uneventful }

fn foretelling(game: Game) -> Text {
  omens.foretelling(game.storm else panic("there's no storm"), plan_of(game), game.flock, game.land)
}

fn response(game: Game) -> Text? {
  plan = plan_of(game)
  omens.response(plan, forecast(plan, game.flock, game.land).course, game.flock, game.land)
}

// The storm is centered on B, and they've just flown north by C, B and A.
fn stormy_autumn() -> Game {
  year_four = Date { year: 4, season: :autumn }
  season_after(year_four, due_south, flock_you_led(), it => was_uneventful(it.after([:migrate])))
    .after([:migrate])
}

test "a call in spring leaves the storm where it was foretold, and the way round is from the new plan" {
  expect spring(5).storm == over_b
  game = spring(5).after([:call(t)])
  expect plan_of(game).path == [coast, c, t, b, a, nest]
  expect game.storm == over_b and game.after([:migrate]).storm == over_b
  expect foretelling(game)
    == "A storm will come in autumn, where the map shows it. They know a way round it, by E and F."

  // With E on the plan, only F is left to find.
  expect foretelling(spring(5).after([:call(e)])).ends_with("They know a way round it, by F.")
}

test "a call in spring can take their plan clear of the storm" {
  // They mean to add B, so that's where the storm is centered.
  uncalled = spring(5, last_route: [nest, e, c, coast])
  expect plan_of(uncalled).path == [coast, c, b, e, nest] and uncalled.storm == over_b

  game = uncalled.after([:call(f)])
  expect plan_of(game).path == [coast, c, f, e, nest] and game.storm == over_b
  expect foretelling(game)
    == "A storm will come in autumn, where the map shows it. The way that you've called them keeps clear of it."
}

test "in autumn they go round as with any plan, and the journal says that they'll skip your stop" {
  game = stormy_autumn().after([:call(t)])
  expect game.storm == over_b and plan_of(game).path == [nest, a, e, f, c, coast]
  expect response(game)
    == "The storm has come. They'll go round it by E and F, which Ada remembers. They'll skip T and B because of it."
  expect game.calls() == []
  expect game.after([:migrate]).journeys[8].trips.all(trip => not trip.crane.route.has(t))
}

test "a stop that's clear of the storm is kept, and the way round starts from it" {
  game = stormy_autumn().after([:call(e)])
  expect plan_of(game).path == [nest, a, e, f, c, coast]
  expect response(game)
    == "The storm has come. They'll go round it by F, which Ada remembers. They'll skip B because of it."
}
