import ./land { coast, nest }
import ./samples { fen, pan, pond, small_land, veteran }
import ./lettered { a, c, due_south, e, f, flock_with_scout, lettered_land, m, over_b, p }
import ./way_round { heed }

test "the marsh that would end the flock's hunger is offered first" {
  var land = small_land()
  for marsh in [pond, fen] { land.places[marsh].food = :thin }
  land.places[pond].at.x = 130.0
  birds = [veteran(0, [fen], land)]
  straight = Plan { path: [nest, coast], leader: 0, change: :repeat }

  expect forecast(straight, birds, land).shortfalls
    == [Shortfall { from: nest, to: coast, km: 600 - 368 }]
  expect offers(straight, birds, land) == [
    Offer { place: pan, prospect: :in_sight, relief: 232 },
    Offer { place: fen, prospect: :remembered, relief: 0 },
    Offer { place: pond, prospect: :unknown, relief: 0 },
  ]
}

// Each bird leaves A with 400 km in it, flies 242 to E, finds nothing, and has 300 to go to F.
test "the forecast and the offers follow the way round, and a marsh in the storm comes last" {
  var land = lettered_land()
  land.places[e].food = :dry
  birds = flock_with_scout([e, f], land)
  plan = heed(over_b, Plan { path: due_south, leader: 0, change: :repeat }, birds, land)
  expect forecast(plan, birds, land).course == [nest, a, e, f, c, coast]
  expect forecast(plan, birds, land).shortfalls
    == [Shortfall { from: e, to: f, km: 142 }, Shortfall { from: f, to: c, km: 22 }]

  found = offers(plan, birds, land)
  expect found[0] == Offer { place: e, prospect: :planned, relief: 142 + 22 }
  expect found.has(Offer { place: p, prospect: :in_sight, relief: 152 })
  expect found.last() == Offer { place: m, prospect: :in_storm, relief: 0 }
}
