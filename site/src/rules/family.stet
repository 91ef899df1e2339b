// Hatching and growing old. Lives are short here, so that ten years span several generations.
import random { Rng }
import ./crane { Band, Crane, hatch }
import ./land { Food, PlaceId, nest, stopovers }

pub const founder_count = 8

// Cradle Marsh has room for no more birds than this.
pub const most_cranes = 40

const breeding_age = 2

pub fn founders(edit rng: Rng) -> List<Crane> {
  List.filled_by(founder_count, id => hatch(Band {
    id,
    hatch_year: 1,
    lifespan: lifespan(edit rng),
  }))
}

fn lifespan(edit rng: Rng) -> Int { rng.between(4, 7) }

pub fn outlives_winter(crane: Crane, year: Int) -> Bool { crane.age(year) < crane.band.lifespan }

// One summer's chicks, whose ids count up from `first_id`.
pub fn brood(flock: [Crane], year: Int, first_id: Size, edit rng: Rng) -> List<Crane> {
  // The route isn't in the egg.
  claim every chick in result {
    every place: PlaceId { chick.remembers(place) == (place == nest) }
  }

  adults = flock.filter(crane => crane.age(year) >= breeding_age)
  var chicks = List<Crane>()
  if adults.size < 2 { return chicks }
  for parent in adults {
    if flock.size + chicks.size >= most_cranes { break }
    if rng.below(100) >= chick_percent(parent) { continue }
    chicks.push(hatch(Band {
      id: first_id + chicks.size,
      hatch_year: year,
      lifespan: lifespan(edit rng),
      parent: parent.band.id,
      generation: parent.band.generation + 1,
    }))
  }

  chicks
}

// A bird that ate well on its way north is likelier to raise a chick.
fn chick_percent(parent: Crane) -> Int {
  meals = stopovers(parent.route).filter_map(stop => parent.memory.get(stop))
  min(10 + meals.sum(nourishment), 60)
}

table nourishment(food: Food) -> Int {
  :dry  => 0
  :thin => 2
  :fair => 6
  :rich => 14
}
