// A save is only a list of moves, so it comes back as it was left only under the same rules. This
// plays many games, and notices if they stop playing out as they did when the edition was made.
import codec
import sha256 { sha256 }
import ./game { Game, Move, edition }
import ./hopes { Hope }
import ./players { calling_moves, careless_moves, moves_for }

// If the test below fails after a change to the rules, raise `edition` in game.stet, and add a row
// with the new fingerprint. Leave the old rows as they are, since players have saves that rely on
// them. Only a change to the test itself, or to players.tests, is a reason to rewrite the latest.
const fingerprints: List<(Int, Text)> = [
  (1, "a0a247dc92e348f8"), (2, "3d885cf250dd43c8"), (3, "95c82dd3bbca601a"),
]

// The facts are written out one by one, so that a new field or a reworded sentence changes nothing.
fn history(seed: Int, moves: [Move], journeys: Int, hopes: [Hope]) -> Text {
  var game = Game(seed), facts = ""
  for place in game.land.places {
    facts.add("{place.name} {place.at.x.to_fixed(1)} {place.at.y.to_fixed(1)}\n")
  }

  for move in moves {
    flown = game.journeys.size
    if flown == journeys { break }
    _ = game.play(move)
    facts.add(game.land.places.map(place => "{place.food.km}").join(" "))
    for bird in game.birds() {
      facts.add("\n{bird.band.id} {bird.band.parent else 0} {bird.experience} {bird.endurance()}")
    }

    journey = game.journeys.get(flown) else continue
    for trip in journey.trips {
      facts.add("\n{trip.fate.name} {trip.reserve} {trip.crane.route.map(id => "{id}").join(" ")}")
    }
  }

  for hope in hopes {
    facts.add("\n{hope.met_on(game.journeys, game.land)?.title() else "never"}")
  }

  facts
}

// It takes this many games for a small change in a rare risk to decide some bird's fate.
fn fingerprint(journeys: Int, hopes: [Hope]) -> Text {
  var games = ""
  for seed in 1..=150 {
    for moves in [moves_for(seed), moves_for(seed, tend: false), careless_moves(seed)] {
      games.add(history(seed, moves, journeys, hopes))
    }
  }

  codec.hex(sha256(games)[..8])
}

test "saved games play out as they did when this edition was made, or else the edition must be raised" {
  set_time_limit(120s)
  expect fingerprints.map(row => row.0) == List.filled_by(edition, i => i + 1)
  expect fingerprint(99, Hope.all) == fingerprints[edition - 1].1
}

// Calls came partway through edition 3. A new edition needs a new fingerprint here too.
test "saved games with calls play out as they did, or else the edition must be raised" {
  set_time_limit(120s)
  games = List.filled_by(50, i => history(i + 1, calling_moves(i + 1), 99, Hope.all))
  expect (edition, codec.hex(sha256(games.join(""))[..8])) == (3, "d524116dd60073b5")
}

// This fingerprint was taken under edition 2, which had no storms, and five hopes.
test "before the autumn of year 5, games play out as they did before there were storms" {
  set_time_limit(120s)
  expect fingerprint(8, Hope.all[..5]) == "25a100e0df052735"
}
