import ./samples { fen, long_way, mill, oak, pan, pond, small_land }

expect small_land().length(long_way) == 150 + 150 + 120 + 150 + 150
expect small_land().length([]) == 0
expect small_land().marshes() == [pond, fen, pan]
expect stopovers(long_way) == [pond, mill, fen, oak]

test "the ultralight is stopped by its range, the ridge and the lake" {
  land = small_land()
  expect land.can_hop(nest, pond, 150)
  expect not land.can_hop(nest, pond, 149)
  expect not land.can_hop(nest, pan, 999)
  expect not land.can_hop(pan, coast, 999)
}

test "avoiding the only way through cuts the north off from the coast" {
  land = small_land()
  expect land.linked_to_coast(150, []).has(nest)
  expect land.linked_to_coast(150, [mill]) == Set.of([coast, oak, fen])
}
