import ./land { coast, nest }
import ./samples { fen, pan, pond, small_land, veteran }

test "the marsh that would end the flock's hunger is offered first" {
  var land = small_land()
  for marsh in [pond, fen] { land.places[marsh].food = :thin }
  land.places[pond].at.x = 130.0
  birds = [veteran(0, [fen], land)]
  straight = Plan { path: [nest, coast], leader: 0, change: :repeat }

  expect forecast(straight, birds, land).shortfalls
    == [Shortfall { from: nest, to: coast, km: 600 - 368 }]
  expect offers(straight, birds, land) == [
    Offer { place: pan, prospect: :in_sight, relief: 232 },
    Offer { place: fen, prospect: :remembered, relief: 0 },
    Offer { place: pond, prospect: :unknown, relief: 0 },
  ]
}
