// Simple ways to play a whole game.
import random
import ./game { Game, Move }
import ./land { Land, PlaceId, coast, nest, stopovers }

// How far the ultralight has to fly from each place to the coast.
fn km_to_coast(land: Land, range: Int) -> List<Int> {
  var km = land.ids().map(id => if id == coast { 0 } else { 99_999 })
  var changed = Deque<PlaceId>()
  changed.push_back(coast)
  while changed.pop_front() is some(from) {
    for to in land.ids().filter(to => land.can_hop(from, to, range)) {
      if km[from] + land.km(from, to) >= km[to] { continue }
      km[to] = km[from] + land.km(from, to)
      changed.push_back(to)
    }
  }

  km
}

// This player leads by the better marshes. If they `tend` the land, they restore the poorest marsh
// on each plan.
pub fn next_move(game: Game, tend: Bool) -> Move? {
  land = game.land
  match game.stage {
    :practice(school) => Move.fly_to(if school.outings.size < 3 { 2 } else { 3 })
    :leading(escort) => {
      left = km_to_coast(land, escort.training.range)
      Move.fly_to(try escort.choices(land).min_by(id => left[id] - land.food(id).km / 4))
    }
    :wild(plan) => {
      poorest = plan.path
        .filter(id => land.is_marsh(id) and land.food(id) != :rich)
        .min_by(id => land.food(id).km)
      if tend and not game.restorations.has(game.date) and poorest is some(marsh) {
        Move.restore(marsh)
      } else {
        Move.migrate
      }
    }
    :over => none
  }
}

// The moves of a game, up to the end of this many journeys.
pub fn moves_for(seed: Int, journeys: Int = 99, tend: Bool = true) -> List<Move> {
  var game = Game(seed), moves = List<Move>()
  while game.journeys.size < journeys and next_move(game, tend) is some(move) {
    if not game.play(move) { panic("a move was refused") }
    moves.push(move)
  }

  moves
}

// The moves of a whole game, each picked at random from those that are open.
pub fn careless_moves(seed: Int) -> List<Move> {
  var game = Game(seed), rng = random.new(seed), moves = List<Move>()
  loop {
    options = match game.stage {
      :practice(school) => school.choices(game.land).map(place => Move.fly_to(place))
      :leading(escort) => escort.choices(game.land).map(place => Move.fly_to(place))
      :wild(_) if game.restorations.has(game.date) => [Move.migrate]
      :wild(_) => game.land.marshes().map(place => Move.restore(place))
      :over => return moves
    }

    move = rng.choice(options) else panic("there's no move to make")
    if not game.play(move) { panic("a move was refused") }
    moves.push(move)
  }
}

// The moves of a player who tends the land, and in most seasons calls the flock back to
// a stop that's picked at random.
pub fn calling_moves(seed: Int) -> List<Move> {
  var game = Game(seed), rng = random.new(seed), moves = List<Move>()
  while next_move(game, true) is some(usual) {
    stop = if rng.below(2) == 0 { rng.choice(game.calls()) } else { none }
    move = if stop is some(place) { Move.call(place) } else { usual }
    if not game.play(move) { panic("a move was refused") }
    moves.push(move)
  }

  moves
}
