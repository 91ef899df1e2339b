import ../rules/samples { pan, small_land }

test "a flight passes through its stops, with the flock in a V behind" {
  (land, stops) = (small_land(), [nest, pan, coast])
  expect [0.0, 0.5, 1.0, 2.0].map(progress => pose(stops, progress, land).at.y)
    == [0.0, 150.0, 300.0, 600.0]
  front = pose(stops, 0.5, land)
  expect [0, 1, 2].map(slot => front.in_formation(slot).at)
    == [Point { y: 150.0 }, Point { x: 14.0, y: 131.0 }, Point { x: -14.0, y: 131.0 }]
}
