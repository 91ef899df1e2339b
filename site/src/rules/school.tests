import ./samples { mill, pond, small_land, veteran }

test "a marsh builds trust, a landmark builds range, and the chicks remember both" {
  land = small_land()
  var school = School {}, chicks: List<Crane> = [veteran(0, [], land)]
  expect school.choices(land) == []
  school.practice(pond, edit chicks, land)
  expect school.training == Training { range: 145, trust: 1 }
  school.practice(mill, edit chicks, land)
  expect school.training == Training { range: 160, trust: 1 }
  expect school.choices(land) == [pond]
  expect chicks[0].memory.keys() == [nest, pond, mill]
}
