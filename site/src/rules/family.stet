// Hatching and growing old. Lives are short here, so that ten years span several generations.
import random { Rng }
import ./crane { Band, Crane, hatch }
import ./land { Food, stopovers }

pub const founder_count = 8

// Cradle Marsh has room for no more birds than this.
pub const most_cranes = 40

const breeding_age = 2

// Whether no two birds share an id, and each is listed before those that hatched after it.
pub spec fn is_eldest_first(flock: [Crane]) -> Bool {
  every j in 0..flock.size {
    every i in 0..j {
      flock[i].band.id < flock[j].band.id and flock[i].band.hatch_year <= flock[j].band.hatch_year
    }
  }
}

// Whether all of these birds come before a chick that's given this id in this year.
pub spec fn is_banded_by(flock: [Crane], next_id: Int, year: Int) -> Bool {
  every crane in flock { crane.band.id < next_id and crane.band.hatch_year <= year }
}

pub fn founders(edit rng: Rng) -> List<Crane> {
  claim result.size == founder_count
  claim every id, chick in result {
    chick.band.id == id and chick.band.hatch_year == 1 and chick.is_untaught()
  }

  List.filled_by(founder_count, id => hatch(Band {
    id,
    hatch_year: 1,
    lifespan: lifespan(edit rng),
  }))
}

fn lifespan(edit rng: Rng) -> Int { rng.between(4, 7) }

fn outlives_winter(crane: Crane, year: Int) -> Bool { crane.age(year) < crane.band.lifespan }

pub spec fn is_too_old(crane: Crane, year: Int) -> Bool {
  crane.band.hatch_year + crane.band.lifespan <= year
}

// Takes out the birds that die of old age at the end of this year, and returns them.
pub fn pass_winter(edit flock: List<Crane>, year: Int) -> List<Crane> {
  claim identical(result, (old flock).filter(crane => is_too_old(crane, year)))
  claim identical(flock, (old flock).filter(crane => not is_too_old(crane, year)))
  claim flock.size == old flock.size - result.size
  claim if is_eldest_first(old flock) { is_eldest_first(flock) }

  died = flock.filter(crane => not outlives_winter(crane, year))
  flock = flock.filter(crane => outlives_winter(crane, year))
  died
}

// One summer's chicks, whose ids count up from `first_id`.
pub fn brood(flock: [Crane], year: Int, first_id: Size, edit rng: Rng) -> List<Crane> {
  // The route isn't in the egg.
  claim every chick in result { chick.is_untaught() }
  claim every i, chick in result {
    chick.band.id == first_id + i and chick.band.hatch_year == year
  }

  claim result.is_empty() or flock.size + result.size <= most_cranes

  adults = flock.filter(crane => crane.age(year) >= breeding_age)
  var chicks = List<Crane>()
  if adults.size < 2 { return chicks }
  for parent in adults {
    if flock.size + chicks.size >= most_cranes { break }
    if rng.below(100) >= chick_percent(parent) { continue }
    chicks.push(hatch(Band {
      id: first_id + chicks.size,
      hatch_year: year,
      lifespan: lifespan(edit rng),
      parent: parent.band.id,
      generation: parent.band.generation + 1,
    }))
  }

  chicks
}

// A bird that ate well on its way north is likelier to raise a chick.
fn chick_percent(parent: Crane) -> Int {
  meals = stopovers(parent.route).filter_map(stop => parent.memory.get(stop))
  min(10 + meals.sum(nourishment), 60)
}

table nourishment(food: Food) -> Int {
  :dry  => 0
  :thin => 2
  :fair => 6
  :rich => 14
}
