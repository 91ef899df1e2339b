// What becomes of the marshes between one migration and the next.
import random { Rng }
import ./land { Food, Land, PlaceId }

pub data Shift { key place: PlaceId, was: Food, now: Food }

// More marshes dry than fill, so a flyway that nobody tends runs out of food.
pub fn pass_season(edit land: Land, edit rng: Rng) -> List<Shift> {
  var shifts = List<Shift>()
  for place in land.marshes() {
    was = land.food(place)
    now = weathered(was, rng.below(100))
    land.places[place].food = now
    if now != was { shifts.push(Shift { place, was, now }) }
  }

  shifts
}

fn weathered(food: Food, roll: Int) -> Food {
  match roll {
    0..=2 => :dry
    3..=19 => food.worse
    20..=23 => food.better
    else => food
  }
}
