import ./land { Food }
import ./samples { mill, pond, small_land, veteran }

test "a marsh builds trust, a landmark builds range, and the chicks remember both" {
  land = small_land()
  var school = School {}, chicks: List<Crane> = [veteran(0, [], land)]
  expect school.choices(land) == []
  school.practice(pond, edit chicks, land)
  expect school.training == Training { range: 145, trust: 1 }
  school.practice(mill, edit chicks, land)
  expect school.training == Training { range: 160, trust: 1 }
  expect school.choices(land) == [pond]
  expect chicks[0].memory.keys() == [nest, pond, mill]
}

test "every chick remembers the food of its latest visit" {
  var land = small_land()
  var school = School {}, chicks: List<Crane> = [veteran(0, [], land), veteran(1, [pond], land)]
  food = each(Food.dry, Food.thin, Food.fair, Food.rich)
  land.places[pond].food = food
  school.practice(pond, edit chicks, land)
  expect chicks.all(chick => chick.memory.get(pond) == food and chick.memory.get(nest) == :rich)
}
