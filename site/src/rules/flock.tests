import ./crane { name_of }
import ./land { coast, nest }
import ./samples { fen, long_way, pan, small_land, veteran }

expect [name_of(0), name_of(59), name_of(60)] == ["Ada", "Inka", "Ada 2"]

test "the bird with the most stops leads, and the first of equals" {
  land = small_land()
  birds = [veteran(0, [nest, coast], land), veteran(1, long_way, land), veteran(2, long_way, land)]
  expect leader(birds)?.band.id == 1
  expect leader([]) is none
}

test "an elder's stale memory outweighs two fresher ones" {
  var land = small_land()
  elder = veteran(2, long_way, land)
  land.places[fen].food = :dry
  birds = [veteran(0, [fen], land), veteran(1, [fen], land), elder]
  expect dispute(birds, fen) == Dispute {
    place: fen,
    believed: Account { witness: 2, food: :rich },
    overruled: Account { witness: 0, food: :dry },
  }
}

test "a youngster is believed about a place that its elders never saw" {
  land = small_land()
  birds = [veteran(0, long_way, land), veteran(1, [pan], land)]
  expect belief(birds, pan) == Account { witness: 1, food: :dry }
  expect dispute(birds, pan) is none
  expect belief(birds[..1], pan) is none
}

fn saw_fen_as(id: Size, food: Food) -> Crane {
  var land = small_land()
  land.places[fen].food = food
  veteran(id, [fen], land)
}

test "the sharpest quarrel over a marsh needn't be with the first bird that disagrees" {
  birds = [saw_fen_as(0, :rich), saw_fen_as(1, :fair), saw_fen_as(2, :dry)]
  expect sharpest_dispute(birds, [fen])?.overruled == Account { witness: 2, food: :dry }
}

// Each bird has been to both marshes once, so the first is believed about both.
test "no two memories are further apart than the reported quarrel" (seen: List<(Food, Food)>) {
  var birds = List<Crane>(), widest = 0
  for id, (at_fen, at_pan) in seen {
    birds.push(saw_fen_as(id, at_fen))
    birds[id].visit(pan, at_pan)
    widest = max(widest, max((at_fen.km - seen[0].0.km).abs(), (at_pan.km - seen[0].1.km).abs()))
  }

  quarrel = sharpest_dispute(birds, [fen, pan])
  expect (quarrel is none) == (widest == 0)
  if quarrel is some(found) {
    expect (found.believed.food.km - found.overruled.food.km).abs() == widest
    expect birds[found.overruled.witness].memory.get(found.place) == found.overruled.food
  }
}
