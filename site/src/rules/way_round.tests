import random
import ./geometry { Point }
import ./land { Food, coast, nest }
import ./samples { veteran }
import ./lettered { a, b, c, due_south, e, f, g, h, lettered_land, m, over_b, p }

// The leader knows the usual way, and a second bird knows these places.
fn rerouted(
  usual: [PlaceId],
  known: [PlaceId],
  land: Land = lettered_land(),
) -> (List<PlaceId>, Passage) {
  reroute(usual, over_b, [veteran(0, usual, land), veteran(1, known, land)], land)
}

test "a plan that doesn't touch the storm stands, though they know an easier way round" {
  usual: List<PlaceId> = [nest, a, e, p, f, c, coast]
  expect rerouted(usual, [g, h]) == (usual, :clear)
}

test "they go round by places that any one bird remembers" {
  expect rerouted(due_south, [e, f]) == ([nest, a, e, f, c, coast], :round(a, [e, f], c))
}

test "a way round may need just one place, or none" {
  var land = lettered_land()
  land.places[p].at.x = 100.0
  expect rerouted(due_south, [p], land: land) == ([nest, a, p, c, coast], :round(a, [p], c))
  expect rerouted([nest, e, m, f, coast], []) == ([nest, e, f, coast], :round(e, [], f))
}

test "a clear stop between two legs that touch is given up, unless it's part of the way round" {
  usual: List<PlaceId> = [nest, a, b, p, m, c, coast]
  expect rerouted(usual, [g, h]).0 == [nest, a, g, h, c, coast]
  expect rerouted([nest, a, b, e, m, c, coast], [f]).0 == [nest, a, e, f, c, coast]
}

test "the easiest way is chosen by what the most experienced witness believes" {
  var (hearsay, land) = (lettered_land(), lettered_land())
  for marsh in [e, f] {
    (hearsay.places[marsh].food, land.places[marsh].food) = (:dry, :rich)
  }

  for marsh in [g, h] {
    (hearsay.places[marsh].food, land.places[marsh].food) = (:rich, :dry)
  }

  birds = [veteran(0, [e, f], land), veteran(1, [e, f, g, h] + due_south, hearsay)]
  expect reroute(due_south, over_b, birds, land).0 == [nest, a, g, h, c, coast]
}

test "with no way round, they drop the stops in the storm and keep the rest" {
  expect rerouted(due_south, [e]) == ([nest, a, c, coast], :through(a, c))
  expect rerouted([nest, a, b, e, m, c, coast], []) == ([nest, a, e, c, coast], :through(a, c))
}

test "a leg that passes exactly 200 km from the center is no way round" {
  var land = lettered_land()
  for marsh in [e, f] { land.places[marsh].at.x = 300.0 }
  expect rerouted(due_south, [e, f], land: land).0 == [nest, a, c, coast]
  for marsh in [e, f] { land.places[marsh].at.x = 299.0 }
  expect rerouted(due_south, [e, f], land: land).0 == [nest, a, e, f, c, coast]
}

test "three places are too many for a way round" {
  var land = lettered_land()
  for marsh in [e, f] { land.places[marsh].at.x = 320.0 }
  expect over_b.legs_hit([nest, a, e, p, f, c, coast], land) == []
  expect rerouted(due_south, [e, p, f], land: land).0 == [nest, a, c, coast]
}

// This measures distances, where the rules compare squares.
fn is_clear(path: [PlaceId], land: Land) -> Bool {
  legs(path).all(((from, to)) => land.leg(from, to).distance_to(over_b.center) > 200.0)
}

// Tries every path that the rule's words allow.
fn plain_ways(usual: [PlaceId], known: [PlaceId], land: Land) -> List<List<PlaceId>> {
  var head = usual.list(), tail = usual.list()
  while not is_clear(head, land) { _ = head.pop() }
  while not is_clear(tail, land) { tail.remove(0) }
  var paths = [head + tail].list()
  for one in known {
    paths.push(head + [one] + tail)
    for two in known { paths.push(head + [one, two] + tail) }
  }

  paths.filter(path => Set.of(path).size == path.size and is_clear(path, land))
}

test "on any land, they take the easiest way round that there is, or else fly through" (seed: u32) {
  var land = lettered_land(), rng = random.new(seed)
  for marsh in land.marshes() {
    land.places[marsh].at = Point { x: 100.0 + 800.0 * rng.float(), y: 100.0 + 800.0 * rng.float() }
    land.places[marsh].food = Food.all[rng.below(4)]
  }

  usual = [nest] + rng.sample(land.marshes(), Size(rng.below(6))) + [coast]
  known = rng.sample(land.marshes(), Size(rng.below(7)))
  (path, passage) = rerouted(usual, known, land: land)
  if is_clear(usual, land) {
    expect (path, passage) == (usual, :clear)
    return
  }

  foods = land.places.map(place => place.food)
  ways = plain_ways(usual, usual + known, land)
  if ways.is_empty() {
    hit = legs(usual).filter(((from, to)) => not is_clear([from, to], land))
    expect passage == :through(hit[0].0, hit[hit.size - 1].1)
    expect path == usual.filter(stop => land.at(stop).distance_to(over_b.center) > 200.0)
  } else {
    expect passage is :round(_, _, _) and ways.has(path)
    expect round_trip_effort(path, land, foods)
      == ways.map(way => round_trip_effort(way, land, foods)).min()
  }
}
