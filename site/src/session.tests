// A flight can't be taken back, so one press must never make a move that wasn't meant.
import test_tabs { css, wait }
import ./helpers { open_after, open_game, store_save, stored_save }
import ./map_17 { summer }
import ./rules/players { moves_for }
import ./saves { Save }

with test_tabs

test "a double click on any control makes one move, and a click after it makes another" {
  set_time_limit(120s)
  tab = open_game([])
  tab.set_reduced_motion(each(false, true))
  led = moves_for(17, journeys: 1)
  controls: List<(List<Move>, Text)> = [
    ([], "Fly to Hollow Fen"),
    ([], css("#place-2")),
    (summer[..4].list(), css("#place-2")),
    (summer, "Fly to Hollow Fen"),
    (led[..led.size - 1].list(), "Fly to Winter Bay"),
    (led, "Restore Fox Bog"),
    (led, "Watch them fly north"),
  ]

  for (moves, control) in controls {
    store_save(tab, Save(moves: moves))
    tab.double_click(control)
    wait(15s)
    expect stored_save(tab).moves.size == moves.size + 1
  }

  tab.click("Watch them fly south")
  expect stored_save(tab).moves.size == led.size + 2
}

test "in a window of any size, no flight starts from where Skip has just been" {
  set_time_limit(120s)
  tab = open_after(1)
  for (width, height) in [(1280, 800), (1000, 500), (700, 1000), (390, 800)] {
    tab.resize(width, height)
    tab.click(css(".launch .primary"))
    skip = tab.bounding_box("Skip")
    wait(15s)
    launch = tab.bounding_box(css(".launch .primary"))

    // The journal grows and shrinks, so the two have to keep to their own columns.
    expect launch.x + launch.width <= skip.x
  }
}
