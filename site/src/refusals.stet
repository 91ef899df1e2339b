// Explains why a place that was clicked on the map can't be picked.
import ./rules/escort { Escort }
import ./rules/game { Game }
import ./rules/land { Land, PlaceId, nest }

pub fn refusal(place: PlaceId, game: Game) -> Text {
  name = game.land.name(place)
  match game.stage {
    :practice(school) =>
      obstacle(nest, place, school.training.range, game.land) else "You're already at {name}."
    :leading(escort) => leg_refusal(place, escort, game.land)
    :wild(_) if not game.land.is_marsh(place) => "{name} isn't a marsh that you can restore."
    :wild(_) if game.land.food(place) == :rich => "{name} is as rich as a marsh can be."
    :wild(_) => "You've restored a marsh this season. Undo that to choose another."
    :over => "Your part in this story is over."
  }
}

fn leg_refusal(place: PlaceId, escort: Escort, land: Land) -> Text {
  if escort.course.has(place) { return "You've already been to {land.name(place)}." }
  obstacle(escort.here(), place, escort.training.range, land)
    else "There's no way on to Winter Bay from {land.name(place)}."
}

fn obstacle(from: PlaceId, to: PlaceId, range: Int, land: Land) -> Text? {
  if land.leg(from, to).crosses(land.ridge) {
    return "The ultralight can't climb over the mountains."
  }

  if land.leg(from, to).crosses(land.lake) { return "The ultralight can't risk crossing the lake." }
  if land.km(from, to) <= range { return none }
  "{land.name(to)} is {land.km(from, to)} km away, and the chicks' range is {range} km."
}
