import ../map_17 { bishops_pools, elk_flats }
import ../rules/players { moves_for }
import ../rules/samples { pan, small_land }

test "a flight passes through its stops, with the flock in a V behind" {
  (land, stops) = (small_land(), [nest, pan, coast])
  expect [0.0, 0.5, 1.0, 2.0].map(progress => pose(stops, progress, land).at.y)
    == [0.0, 150.0, 300.0, 600.0]
  front = pose(stops, 0.5, land)
  expect [0, 1, 2].map(slot => front.in_formation(slot).at)
    == [Point { y: 150.0 }, Point { x: 14.0, y: 131.0 }, Point { x: -14.0, y: 131.0 }]
}

test "the leader flies in front, and a stray is drawn by way of its refuge" {
  earlier = Game(17).after(moves_for(17, journeys: 6))
  flight = flight_of(:migrate, earlier, earlier.after([:migrate])) else panic("nobody flew")
  :wild(plan) = earlier.stage else panic("there's no plan")
  expect flight.flyers[0].id == plan.leader

  (lumi, milo) = (11, 12)
  strays = flight.flyers.filter(flyer => flyer.stops != flight.course)
  expect strays.map(flyer => flyer.id) == [lumi, milo]
  expect strays[0].stops.has(elk_flats) and strays[1].stops.has(bishops_pools)
}

test "only this summer's two chicks are drawn as chicks" {
  earlier = Game(17).after(moves_for(17, journeys: 8, tend: false))
  flight = flight_of(:migrate, earlier, earlier.after([:migrate])) else panic("nobody flew")
  (rue, sol) = (17, 18)
  expect flight.flyers.filter(flyer => flyer.is_chick).map(flyer => flyer.id) == [rue, sol]
}
