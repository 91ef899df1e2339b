import ./land { coast, nest }
import ./samples { fen, long_way, mill, oak, pan, pond, small_land, veteran }

test "a flock that may change nothing retraces its leader's route, and not the majority's" {
  land = small_land()
  short = [nest, pan, coast]
  birds = [veteran(0, short, land), veteran(1, short, land), veteran(2, long_way, land)]
  expect plan(birds, land, coast, nest, false)
    == Plan { path: [coast, oak, fen, mill, pond, nest], leader: 2, change: :repeat }
}

test "it cuts the corner that saves the most, and only that one" {
  land = small_land()
  made = plan([veteran(0, long_way, land)], land, coast, nest, true)
  expect made == Plan { path: [coast, oak, fen, pond, nest], leader: 0, change: :cut(mill) }
}

test "a rich marsh on the straight way is no use until one member has been there" {
  var land = small_land()
  land.places[pan].food = :rich
  elder = veteran(0, [nest, fen, coast], land)
  expect plan([elder], land, coast, nest, true)?.change == :repeat
  expect plan([elder, veteran(1, [pan], land)], land, coast, nest, true)?.path == [coast, pan, nest]
}

test "it shuns a marsh that its elder remembers as dry, though a youngster knows better" {
  var land = small_land()
  var elder = veteran(0, [pan], land)
  elder.start_new_route()
  for stop in [nest, fen, coast] { elder.visit(stop, :rich) }
  land.places[pan].food = :rich
  expect plan([elder, veteran(1, [pan], land)], land, coast, nest, true)?.change == :repeat
}

test "the most experienced witness outweighs two others, wherever it's listed, though another leads" {
  var land = small_land()
  (seen_by_witness, seen_by_others) = each((Food.rich, Food.dry), (Food.dry, Food.rich))
  land.places[pan].food = seen_by_others
  var birds: List<Crane> = [
    veteran(0, [nest, fen, coast], land),
    veteran(1, [pan], land),
    veteran(2, [pan], land),
  ]
  land.places[pan].food = seen_by_witness
  birds.insert(each(0..=3), veteran(3, [nest, pan], land))
  stop = if seen_by_witness == :rich { pan } else { fen }
  expect plan(birds, land, coast, nest, true)?.path == [coast, stop, nest]
}

test "it plans by memory, whatever has happened to the marshes since" {
  var land = small_land()
  birds = [veteran(0, long_way, land), veteran(1, [pan], land)]
  earlier = plan(birds, land, coast, nest, true)
  for marsh in [pond, fen, pan] { land.places[marsh].food = each(Food.dry, Food.rich) }
  expect plan(birds, land, coast, nest, true) == earlier
}

test "chicks with no elders have no plan" {
  land = small_land()
  expect plan([veteran(0, [], land)], land, nest, coast, true) is none
  expect plan([], land, nest, coast, true) is none
}
