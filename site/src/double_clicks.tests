// A flight can't be taken back, so one press must never make a move that wasn't meant.
import test_tabs { css, wait }
import ./controls { controls }
import ./helpers { open_after, open_game, open_with, read_all, store_save, store_text, stored_save }
import ./map_17 { crow_oak, fox_bog, led_game, moon_mere, sedge_pools }
import ./panel/save_notice { expect_practice, from_a_later_edition }
import ./rules/players { moves_for }
import ./saves { Save }

with test_tabs

test "a double click on any control presses it once, and a click after that counts" {
  set_time_limit(120s)
  tab = open_game([])
  is_reduced = each(false, true)
  tab.set_reduced_motion(is_reduced)
  for control in controls() {
    store_save(tab, Save(moves: control.moves))
    control.open(tab)
    wait(1s)
    tab.double_click(control.target)
    wait(15s)
    expect stored_save(tab).moves.size == control.moves.size + control.gain
  }

  store_save(tab, Save(moves: led_game))
  tab.double_click("Watch them fly north")
  expect read_all(tab, ".journal h2")
    == [if is_reduced { "Autumn, year 2" } else { "Spring, year 2" }]
  wait(15s)
  tab.click("Watch them fly south")
  expect stored_save(tab).moves == led_game + [:migrate, :migrate]
}

test "a double click on a call, or on its Undo, does just that, whatever moves under the pointer" {
  set_time_limit(120s)
  moves = moves_for(17, journeys: 8) + [:restore(fox_bog)]
  tab = open_game(moves)
  (width, height) = each((1280, 800), (390, 800))
  tab.resize(width, height)
  for (name, stop) in [
    ("Crow Oak", crow_oak),
    ("Moon Mere", moon_mere),
    ("Sedge Pools", sedge_pools),
  ] {
    tab.click("Call them back to an old stop")
    wait(1s)
    tab.double_click("Call them back to {name}")
    wait(1s)
    expect stored_save(tab) == Save(moves: moves + [:call(stop)])
    tab.double_click("Undo the call")
    wait(1s)
    expect stored_save(tab) == Save(moves: moves)
  }
}

test "a double click on the offer doesn't go on to make the new flock's first move" {
  set_time_limit(120s)
  tab = open_with(from_a_later_edition)
  for (width, height) in [(1280, 800), (1000, 500), (700, 1000), (390, 800), (390, 1100)] {
    tab.resize(width, height)
    store_text(tab, from_a_later_edition)
    wait(1s)
    tab.double_click("Raise a new flock on map 44")
    wait(5s)
    expect_practice(tab, 1, 44)
  }
}

test "a second click during a flight is ignored, and a reload doesn't lose the first" {
  tab = open_game([])
  tab.click("Fly to Hollow Fen")
  wait(400ms)
  expect tab.count(css(".sky .sail")) == 1 and tab.count(css(".sky .bird")) == 8
  tab.click("Fly to Cinder Mill")
  expect read_all(tab, ".gauge b") == ["140 km", "0 of 5"]
  if each(true, false) { tab.reload() } else { wait(3s) }
  expect read_all(tab, ".gauge b") == ["145 km", "1 of 5"] and tab.count(css(".sky .sail")) == 0
}

test "a click on Skip that comes just after the landing doesn't send them off again" {
  set_time_limit(120s)
  tab = open_after(1)
  tab.click("Watch them fly north")
  tab.hover("Skip")
  wait(15s)
  tab.pointer_down()
  tab.pointer_up()
  wait(15s)
  expect read_all(tab, ".journal h2") == ["Autumn, year 2"]
}

test "in a window of any size, no flight starts from where Skip has just been" {
  set_time_limit(120s)
  tab = open_after(1)
  for (width, height) in [(1280, 800), (1000, 500), (700, 1000), (390, 800)] {
    tab.resize(width, height)
    tab.click(css(".launch .primary"))
    skip = tab.bounding_box("Skip")
    wait(15s)
    launch = tab.bounding_box(css(".launch .primary"))

    // The journal grows and shrinks, so the two have to keep to their own columns.
    expect launch.x + launch.width <= skip.x
  }
}
