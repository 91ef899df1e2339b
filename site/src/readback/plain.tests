// The tests in this folder follow whole games, and read back what the page says at each moment.
// They work out what it should say from the game's records, by these plain helpers and never by the
// page's own, so that one slip can't change both.
import test_tabs { BrowserTab, css }
import ../rules/crane { Crane }
import ../rules/game { Game, Move }
import ../rules/land { Land, PlaceId }
import ../rules/players { careless_moves }
import ../saves { MapNumber, Save }

// A game as it's saved and as it stands after each of these moves.
pub fn replay(seed: MapNumber, moves: [Move]) -> List<(Save, Game)> {
  var save = Save(seed), game = Game(seed), moments = List<(Save, Game)>()
  for move in moves {
    save.moves.push(move)
    _ = game.play(move)
    moments.push((save, game))
  }

  moments
}

// The moments of a game that's played at random.
pub fn after_each_move(seed: MapNumber) -> List<(Save, Game)> { replay(seed, careless_moves(seed)) }

pub fn after_each_journey(seed: MapNumber) -> List<(Save, Game)> {
  after_each_move(seed).filter(
    ((save, game)) => not game.journeys.is_empty() and save.moves.last() is not some(:restore(_))
  )
}

pub fn in_km(distance: Int) -> Text { "{distance.with_commas()} km" }

pub fn length_of(path: [PlaceId], land: Land) -> Int {
  var total = 0
  for i in 1..path.size { total += land.km(path[i - 1], path[i]) }
  total
}

pub fn between_homes(path: [PlaceId]) -> List<PlaceId> { path[1..path.size - 1] }

pub fn in_words(items: [Text]) -> Text {
  var text = ""
  for i, item in items {
    if i > 0 {
      text.add(if i == items.size - 1 { " and " } else { ", " })
    }

    text.add(item)
  }

  text
}

pub fn by_name(cranes: [Crane]) -> Text { in_words(cranes.map(crane => crane.name())) }

pub fn is_known(place: PlaceId, game: Game) -> Bool {
  game.flock.any(crane => crane.memory.has(place))
}

pub fn points_of(path: [PlaceId], land: Land) -> Text {
  path.map(id => "{land.at(id).x.to_fixed(1)},{land.at(id).y.to_fixed(1)}").join(" ")
}

pub fn expect_line(tab: BrowserTab, selector: Str, path: [PlaceId], land: Land) {
  expect tab.attribute(css(selector), "points") == points_of(path, land)
}
