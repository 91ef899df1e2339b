// Calls the flock back to old stops, on the land in lettered.tests.
import ./forecast { Shortfall, forecast }
import ./game { Game, Help, Move, take_back }
import ./journey { Date }
import ./land { PlaceId, coast, nest }
import ./lettered { a, b, c, due_south, e, f, flock_you_led, m, t, tended_land }
import ./players { moves_for }
import ./samples { veteran }
import ./staging { autumn, plan_of, season_after, spring, was_uneventful }
import ./tradition { inherited }

test "the stops that they've cut are offered in the order that you flew them, and only one is called" {
  var game = autumn()
  expect game.calls() == [e, f, t] and spring(3).calls() == [e, f, t]
  expect not game.play(:call(each(a, b, m, nest, coast, -1, 99)))
  expect game.play(:call(e))
  expect plan_of(game).path == [nest, a, e, b, c, coast]
  expect game.calls() == [] and not game.play(:call(f)) and not game.play(:call(e))
}

test "a call shows the stop to their chicks, and lasts for one journey" {
  game = season_after(
    Date { year: 3, season: :spring },
    due_south.reversed(),
    flock_you_led(),
    it => { was_uneventful(it.after([:call(e), :migrate])) },
  )

  next = game.after([:call(e), :migrate])
  flown = next.journeys[4]
  expect next.land.length(flown.track()) == 1058 and inherited(flown, next.journeys[0]) == [a, e, c]
  expect next.flock.size > 8
  expect next.flock[8..].all(chick => chick.memory.keys() == [nest, a, e, b, c, coast])
  expect next.calls() == [f, t] and plan_of(next).change == :cut(e)
}

test "of two equal positions, the stop goes in the one that they come to first" {
  game = autumn().after([:call(t)])
  expect plan_of(game).path == [nest, a, t, b, c, coast]
  expect forecast(plan_of(game), game.flock, game.land).shortfalls
    == [Shortfall { from: t, to: b, km: 160 }]
  expect plan_of(spring(3).after([:call(t)])).path == [coast, c, t, b, a, nest]
}

test "a stop can go first or last, or be the only one" {
  (last_route, stop, path): (List<PlaceId>, PlaceId, List<PlaceId>) = each(
    ([coast, c, b, nest], a, [nest, a, b, c, coast]),
    ([coast, b, a, nest], c, [nest, a, b, c, coast]),
    ([coast, nest], t, [nest, t, coast]),
  )

  expect plan_of(autumn(last_route: last_route).after([:call(stop)])).path == path
}

test "a call takes the place of the season's change" {
  game = autumn(last_route: [coast, c, f, b, a, nest])
  expect plan_of(game).change == :cut(f) and game.calls() == [e, t]
  var moves: List<Move> = [:call(e)]
  expect plan_of(game.after(moves)).path == [nest, a, e, b, f, c, coast]
  take_back(edit moves, :call)
  expect plan_of(game.after(moves)).change == :cut(f)
}

test "a call and a restoration both stand, in either order, and each is taken back alone" {
  start = autumn()
  var moves: List<Move> = each([:restore(m), :call(e)], [:call(e), :restore(m)])
  by_e: List<PlaceId> = [nest, a, e, b, c, coast]
  expect start.after(moves).land.food(m) == :rich and plan_of(start.after(moves)).path == by_e

  take_back(edit moves, :restoration)
  expect start.after(moves).land.food(m) == :dry and plan_of(start.after(moves)).path == by_e

  moves.push(:restore(m))
  take_back(edit moves, :call)
  var game = start.after(moves)
  expect game.land.food(m) == :rich and plan_of(game).path == due_south
  expect game.play(:call(f))
}

test "Undo takes back what two tabs did at once this season, and nothing from an earlier one" {
  earlier: List<Move> = [:fly_to(coast), :call(e), :restore(m), :migrate]
  (help, left): (Help, List<Move>) =
    each((:call, [:restore(a), :restore(b)]), (:restoration, [:call(f), :call(t)]))
  var moves = earlier + [:call(f), :restore(a), :call(t), :restore(b)]
  take_back(edit moves, help)
  expect moves == earlier + left
  take_back(edit moves, help)
  expect moves == earlier + left
}

test "they can be called to a stop that any one of them remembers, but not to one that none does" {
  birds = [veteran(0, due_south, tended_land()), veteran(1, [f], tended_land())]
  var game = autumn(birds: birds)
  expect game.calls() == [f] and not game.play(:call(e)) and not game.play(:call(t))
  expect game.play(:call(f)) and plan_of(game).leader == 0
}

test "there's no call during practice, while you lead, or after the end" {
  seed = each(1, 17)
  moves = moves_for(seed)
  var game = Game(seed).after(each(moves[..0], moves[..3], moves[..7], moves[..]))
  expect game.stage is not :wild(_) and game.calls() == []
  for place in game.land.ids() { expect not game.play(:call(place)) }
}
