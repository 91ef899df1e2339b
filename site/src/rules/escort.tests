import ./samples { fen, mill, pond, small_land, veteran }
import ./survey { generate, sure_range }

fn escort(land: Land, range: Int, trust: Int, chicks: Size) -> Escort {
  Escort(List.filled_by(chicks, id => veteran(id, [], land)), Training { range, trust }, land)
}

test "wary chicks ride in the van more often, and don't learn the stop" {
  land = small_land()
  (trust, fewest, most) = each((0, 90, 130), (5, 1, 16))
  var rng = random.new(1), led = escort(land, 150, trust, 400)
  led.fly_to(pond, land, edit rng)
  expect fewest <= led.passengers().size <= most
  expect led.passengers().all(chick => not chick.remembers(pond))
  expect led.trips.count(trip => trip.crane.remembers(pond)) == 400 - led.passengers().size
}

test "chicks that haven't eaten enough for a leg all ride it" {
  var land = small_land()
  land.places[pond].food = :dry
  var rng = random.new(1), led = escort(land, 150, 5, 3)
  for stop in [pond, mill] { led.fly_to(stop, land, edit rng) }
  expect led.trips.map(trip => trip.reserve) == [60, 60, 60]
  expect led.too_hungry_for(fen, land) == 3
  led.fly_to(fen, land, edit rng)
  expect led.passengers().size == 3
}

test "a pilot who wanders at random is never stranded" {
  seed = each(0..20)
  land = generate(seed)
  var rng = random.new(seed), led = escort(land, sure_range, 2, 4)
  while led.here() != coast {
    led.fly_to(rng.choice(led.choices(land)) else panic("stranded"), land, edit rng)
  }

  expect led.journey().tally().arrived == 4
}
