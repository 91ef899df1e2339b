import ./survey { generate }

test "only marshes change, and every change is reported" {
  earlier = generate(3)
  var land = copy earlier, rng = random.new(each(0..10))
  shifts = pass_season(edit land, edit rng)
  changed = land.ids().filter(id => land.food(id) != earlier.food(id))
  expect changed.all(id => land.is_marsh(id))
  expect shifts
    == changed.map(place => Shift { place, was: earlier.food(place), now: land.food(place) })
}
