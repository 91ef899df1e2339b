// A flight can't be taken back, so one press must never make a move that wasn't meant.
import test_tabs { css, wait }
import ./controls { controls }
import ./helpers { open_after, open_game, store_save, stored_save }
import ./map_17 { led_game }
import ./saves { Save }

with test_tabs

test "a double click on any control presses it once, and a click after that counts" {
  set_time_limit(120s)
  tab = open_game([])
  tab.set_reduced_motion(each(false, true))
  for control in controls() {
    store_save(tab, Save(moves: control.moves))
    control.open(tab)
    wait(1s)
    tab.double_click(control.target)
    wait(15s)
    expect stored_save(tab).moves.size == control.moves.size + control.gain
  }

  store_save(tab, Save(moves: led_game))
  tab.double_click("Watch them fly north")
  wait(15s)
  tab.click("Watch them fly south")
  expect stored_save(tab).moves == led_game + [:migrate, :migrate]
}

test "in a window of any size, no flight starts from where Skip has just been" {
  set_time_limit(120s)
  tab = open_after(1)
  for (width, height) in [(1280, 800), (1000, 500), (700, 1000), (390, 800)] {
    tab.resize(width, height)
    tab.click(css(".launch .primary"))
    skip = tab.bounding_box("Skip")
    wait(15s)
    launch = tab.bounding_box(css(".launch .primary"))

    // The journal grows and shrinks, so the two have to keep to their own columns.
    expect launch.x + launch.width <= skip.x
  }
}
