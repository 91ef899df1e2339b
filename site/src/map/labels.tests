import ../rules/game { Game }
import ../rules/players { moves_for }

test "no large name runs into another or off the map, on any journey of a game" {
  seed = each(1..=20)
  game = Game(seed).after(moves_for(seed))
  for route in game.journeys.map(journey => journey.track()) {
    large = labels(route, game.land).large
    expect route.all(stop => large.has(stop))
    areas = large.map((id, middle) => name_at(id, middle - game.land.at(id), large_font, game.land))
    for i, area in areas {
      expect covered(area, areas[..i]) == 0 and covered(area, out_of_bounds[..2]) == 0
    }
  }
}
