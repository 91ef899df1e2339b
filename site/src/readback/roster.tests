import test_tabs { css, open_tab, role }
import ../helpers { read_all, store_save }
import ../rules/crane { Crane }
import ../rules/game { Game }
import ./plain { after_each_journey, expect_line }

// The founders also made five practice stops.
fn stops_made(bird: Crane, game: Game) -> Int {
  trips =
    game.journeys.flat_map(journey => journey.trips.filter(trip => trip.crane.band == bird.band))
  trips.sum(trip => trip.crane.route.size) + (if bird.band.id < 8 { 5 } else { 0 })
}

fn origin(bird: Crane, game: Game) -> Text {
  if bird.band.id < 8 { return "Raised by you." }
  year = bird.band.hatch_year
  breeders = game.journeys[2 * year - 3].arrivals()
  parent = breeders.first_where(crane => bird.band.parent == crane.band.id) else panic("no parent")
  "Hatched to {parent.name()} in year {year}, in generation {parent.band.generation + 1}."
}

test "each bird's row, profile and map are its own" with test_tabs {
  set_time_limit(120s)
  tab = open_tab("/")

  // In the summer of year 6, there are founders, grandchicks and new chicks.
  (save, game) = after_each_journey(36)[9]
  expect game.flock[0].band.id < 8 and game.flock.any(bird => bird.band.generation == 3)
  expect game.flock.any(bird => bird.route.is_empty())
  store_save(tab, save)
  tab.click("Flock")
  ranked = game.flock.sorted_by(bird => -stops_made(bird, game))
  expect read_all(tab, ".roster .link") == ranked.map(bird => bird.name())
  expect read_all(tab, "tr:has(.badge) .link") == [ranked[0].name()]

  for bird in game.flock {
    tab.click(role(:button, bird.name()))
    stops = stops_made(bird, game)
    known = game.land.ids().filter(id => bird.memory.has(id))
    expect read_all(tab, "tr:has([aria-pressed=true]) td")[1..]
      == ["{6 - bird.band.hatch_year}", "{stops}", "{known.size}"]
    expect read_all(tab, ".profile p")[0]
      == "{origin(bird, game)} Can fly {min(360 + 8 * stops, 520)} km on a full stomach."
    expect read_all(tab, ".profile h2") == [bird.name()]
    expect tab.has_text(
      css(".profile"),
      "the {known.size.with_noun("place", "places")} that {bird.name()} has seen",
    )
    expect read_all(tab, ".place text") == known.map(id => "{game.land.name(id)}")
    expect_line(tab, ".route-flown", bird.route, game.land)
  }
}
