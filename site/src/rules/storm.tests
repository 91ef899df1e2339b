import ./lettered { a, b, c, due_south, e, f, g, h, lettered_land, m, over_b, p, t }

test "a storm is centered where spring's plan first reaches the line midway between the homes" {
  land = lettered_land()
  expect foretell(due_south.reversed(), land) == over_b
  expect foretell([coast, nest], land) == over_b

  // From C to E is 400 km north and 220 west, and the line is 250 km north of C.
  expect foretell([coast, c, e, h, g, nest], land).center == Point { x: 362.5, y: 500.0 }

  // P is on the line, so it counts though they turn back south from there.
  expect foretell([coast, p, h, g, nest], land).center == Point { x: 200.0, y: 500.0 }
}

test "a place touches the storm at exactly 200 km, and not beyond" {
  var land = lettered_land()
  expect land.ids().filter(id => over_b.covers(id, land)) == [b, m, t]
  land.places[e].at = Point { x: 380.0, y: 340.0 }
  expect over_b.covers(e, land) and over_b.touches(nest, e, land) and over_b.touches(e, nest, land)
  land.places[e].at.y = 339.9
  expect not over_b.covers(e, land) and not over_b.touches(nest, e, land)
}

test "a leg touches the storm if any part of it does, but not if it stops short" {
  land = lettered_land()
  expect over_b.legs_hit([nest, a, e, f, c, coast], land) == []
  expect over_b.legs_hit([nest, a, e, c, coast], land) == [(e, c)]
  expect over_b.legs_hit(due_south, land) == [(a, b), (b, c)]
}

// The point (380, 340) is 200 km from the center, and each of these legs is the tangent there.
test "a slanting leg that just grazes the storm touches it, whichever way it's flown" {
  var land = lettered_land()
  (before, after) = (F64(each(1..20)), F64(each(1..20)))
  land.places[e].at = Point { x: 380.0 + 4.0 * before, y: 340.0 - 3.0 * before }
  land.places[f].at = Point { x: 380.0 - 4.0 * after, y: 340.0 + 3.0 * after }
  expect over_b.touches(e, f, land) and over_b.touches(f, e, land)
  for end in [e, f] { land.places[end].at.x -= 0.01 }
  expect not over_b.touches(e, f, land) and not over_b.touches(f, e, land)
}
