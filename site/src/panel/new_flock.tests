// Starting over can't be taken back, so it has to be meant.
import random
import test_tabs { css, wait }
import ../helpers { open_after, open_game, read_all, store_save, stored_save }
import ../rules/game { Game }
import ../rules/players { moves_for }
import ../saves { Save }

with test_tabs

test "pressing Enter or Space again and again on a button that starts over erases nothing" {
  set_time_limit(120s)
  (journeys, button, heading) =
    each((1, "New flock", "Spring, year 2"), (19, "Raise another flock", "They know the way"))

  tab = open_after(journeys, tend: true)
  for (key, times) in [("enter", 2), ("enter", 5), ("space", 5)] {
    tab.focus(button)
    for _ in 0..times {
      tab.press(key)
      wait(150ms)
    }

    tab.reload()
    expect read_all(tab, ".journal h2") == [heading]
  }
}

test "from wherever Tab reaches, no run of Enter and Space loses a flight that was made" {
  set_time_limit(120s)
  moves = moves_for(17, journeys: each(1, 19))
  tab = open_game(moves)
  var rng = random.new(moves.size)
  for tabs in 1..=16 {
    for _ in 0..tabs { tab.press("tab") }
    for _ in 0..8 {
      tab.press(["enter", "space"][rng.below(2)])
      wait([0ms, 150ms, 1s][rng.below(3)])
      save = stored_save(tab)
      expect save.seed == 17 and save.moves.size >= moves.size and save.moves[..moves.size] == moves
    }

    store_save(tab, Save(moves: moves))
    tab.reload()
  }
}

test "typing a map number and pressing Enter starts a new flock there" {
  tab = open_after(1)
  tab.press_in("New flock", "enter")
  tab.type("Map number", "44")
  tab.press("enter")
  expect tab.count(css("dialog")) == 0
  expect read_all(tab, ".journal h2") == ["Practice flight 1 of 5"]
  expect read_all(tab, ".place text") == Game(44).land.places.map(place => place.name)
}

test "the last map is 9999, and Enter starts nothing beyond it" {
  tab = open_after(1)
  tab.click("New flock")
  tab.type("Map number", "10000")
  expect tab.is_disabled("Hatch the eggs")
  tab.press("enter")
  expect tab.count(css("dialog")) == 1 and tab.has_text(css(".journal h2"), "Spring, year 2")

  tab.type("Map number", "9999")
  tab.press("enter")
  tab.reload()
  expect read_all(tab, ".journal h2") == ["Practice flight 1 of 5"]
  expect read_all(tab, ".choice b") == ["Heron Fen", "Lantern Mill"]
}

test "starting over needs a real map number, can be canceled, and stops a flight" {
  tab = open_after(1)
  tab.click("New flock")
  for mistake in ["", "0", "ten"] {
    tab.type("Map number", "5")
    tab.type("Map number", mistake)
    expect tab.is_disabled("Hatch the eggs")
  }

  tab.click("Cancel")

  tab.click("Watch them fly north")
  tab.click("New flock")
  tab.type("Map number", "4")
  expect tab.has_text(css("dialog"), "Your flock on map 17 will be lost")
  tab.click("Hatch the eggs")
  expect read_all(tab, ".place text") == Game(4).land.places.map(place => place.name)
  wait(15s)
  expect read_all(tab, ".journal h2") == ["Practice flight 1 of 5"]
}
