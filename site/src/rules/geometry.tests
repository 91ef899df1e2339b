fn line(x1: F64, y1: F64, x2: F64, y2: F64) -> Line {
  Line { from: Point { x: x1, y: y1 }, to: Point { x: x2, y: y2 } }
}

test "the distance to a line is to its nearest point, which may be an end" {
  road = line(0.0, 0.0, 10.0, 0.0)
  expect road.distance_to(Point { x: 5.0, y: 7.0 }) == 7.0
  expect road.distance_to(Point { x: 13.0, y: 4.0 }) == 5.0
  expect line(1.0, 1.0, 1.0, 1.0).distance_to(Point { x: 1.0, y: 3.0 }) == 2.0
}

test "a line that passes beyond the end of another doesn't cross it" {
  ridge = line(0.0, 5.0, 10.0, 5.0)
  expect ridge.crosses(line(9.0, 0.0, 9.0, 10.0))
  expect not ridge.crosses(line(11.0, 0.0, 11.0, 10.0))
  expect not ridge.crosses(line(9.0, 0.0, 9.0, 4.0))
}
