import ./land { coast, nest }
import ./samples { long_way, small_land, veteran }

expect chick_percent(veteran(0, long_way, small_land())) == 10 + 14 + 14
expect chick_percent(veteran(0, [coast, nest], small_land())) == 10

fn chicks_of(adults: Size, year: Int, seed: Int) -> List<Crane> {
  var rng = random.new(seed)
  brood(List.filled_by(adults, id => veteran(id, long_way, small_land())), year, 100, edit rng)
}

test "neither yearlings nor a lone bird breed" {
  seed = each(0..10)
  expect chicks_of(20, 2, seed).is_empty() and chicks_of(1, 3, seed).is_empty()
}

test "chicks get new ids and the next generation, until the marsh is full" {
  chicks = chicks_of(most_cranes - 3, 3, 1)
  expect chicks.map(chick => chick.band.id) == [100, 101, 102]
  expect chicks.all(chick => chick.band.generation == 2 and chick.age(3) == 0)
}
