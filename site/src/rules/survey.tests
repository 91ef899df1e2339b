test "a seed always gives the same map, and another seed gives another" {
  expect generate(7) == generate(7)
  expect generate(7) != generate(8)
}

test "a map can be crossed, but never in a straight line" {
  land = generate(each(0..25))
  expect land.linked_to_coast(sure_range, []).has(nest)
  expect land.leg(nest, coast).crosses(land.ridge) and land.leg(nest, coast).crosses(land.lake)
}

test "places have their own names, and room for their labels" {
  land = generate(each(0..25))
  expect Set.of(land.places.map(place => place.name)).size == land.places.size
  expect land.marshes().size >= 10
  for a in land.ids() {
    expect 0.0 < land.at(a).x < map_size and 0.0 < land.at(a).y < map_size
    expect land.ids().all(b => a == b or land.km(a, b) >= 110)
  }
}
