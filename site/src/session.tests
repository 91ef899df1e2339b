// A flight can't be taken back, so one press must never make a move that wasn't meant, and a move
// must never be lost.
import json
import test_tabs { BrowserTab, css, open_blank_tab, wait }
import ./helpers { open_after, open_game }
import ./map_17 { summer }
import ./rules/players { moves_for }

with test_tabs

fn saved_moves(tab: BrowserTab) -> Int {
  json.decode<Save>(tab.stored(:unsent, "cranes") else panic("nothing is saved")).moves.size
}

test "a double click on any control makes one move, and a click after it makes another" {
  set_time_limit(120s)
  tab = open_game([])
  tab.set_reduced_motion(each(false, true))
  led = moves_for(17, journeys: 1)
  controls: List<(List<Move>, Text)> = [
    ([], "Fly to Hollow Fen"),
    ([], css("#place-2")),
    (summer[..4].list(), css("#place-2")),
    (summer, "Fly to Hollow Fen"),
    (led[..led.size - 1].list(), "Fly to Winter Bay"),
    (led, "Restore Fox Bog"),
    (led, "Watch them fly north"),
  ]

  for (moves, control) in controls {
    tab.store(:unsent, "cranes", json.encode(Save(moves: moves)))
    tab.double_click(control)
    wait(15s)
    expect saved_moves(tab) == moves.size + 1
  }

  tab.click("Watch them fly south")
  expect saved_moves(tab) == led.size + 2
}

test "in a window of any size, no flight starts from where Skip has just been" {
  set_time_limit(120s)
  tab = open_after(1)
  for (width, height) in [(1280, 800), (1000, 500), (700, 1000), (390, 800)] {
    tab.resize(width, height)
    tab.click(css(".launch .primary"))
    skip = tab.bounding_box("Skip")
    wait(15s)
    launch = tab.bounding_box(css(".launch .primary"))

    // The journal grows and shrinks, so the two have to keep to their own columns.
    expect launch.x + launch.width <= skip.x
  }
}

// A killed browser may have kept nothing that the page did to `:local`. What it keeps of `:unsent`
// is tried by test/killed_browser.mjs.
test "whatever changes the game, it comes back that way after the browser is killed" {
  set_time_limit(120s)
  (led, later) = (moves_for(17, journeys: 1), moves_for(17, journeys: 3))
  presses: List<(Text?, List<Text>)> = [
    (none, ["Fly to Hollow Fen"]),
    (json.encode(Save(moves: summer)), [css("#place-2")]),
    (json.encode(Save(moves: led)), ["Restore Fox Bog"]),
    (json.encode(Save(moves: led)), ["Watch them fly north"]),
    (json.encode(Save(moves: led + [:restore(17)])), ["Undo"]),
    (
      json.encode(Save(moves: later)),
      ["Call them back to an old stop", "Call them back to Pilgrim Oak"],
    ),
    (json.encode(Save(moves: later + [:call(6)])), ["Undo the call"]),
    (json.encode(Save(moves: later)), ["New flock", "Hatch the eggs"]),
    ("[broken", ["Raise a new flock"]),
    (`{"edition":2,"seed":44,"moves":[]}`, ["Raise a new flock on map 44"]),
  ]

  (on_disk, controls) = presses[each(0..presses.size)]
  tab = open_blank_tab()
  tab.store(:local, "cranes", on_disk)
  tab.visit("/")
  tab.set_frame_rate(5)
  found = tab.screen()
  for control in controls { tab.click(control) }
  wait(15s)
  left = tab.screen()
  expect left != found

  for key in tab.stored_keys(:local) { tab.store(:local, key, none, is_heard: false) }
  tab.store(:local, "cranes", on_disk, is_heard: false)
  tab.reload()
  expect tab.screen() == left
}

test "a save reads back as it was written" (seed: MapNumber, moves: List<Move>) {
  expect read_save(json.encode(Save(seed, moves))) == Save { edition, seed, moves }
}

test "a save with a part that's missing or wrong isn't taken for a new game" {
  text = each(
    `{}`,
    `null`,
    `{"edition":NOW,"moves":[]}`,
    `{"edition":NOW,"seed":44}`,
    `{"edition":NOW,"seed":0,"moves":[]}`,
    `{"edition":NOW,"seed":44,"moves":["hibernate"]}`,
    `{"edition":"next","seed":44,"moves":[]}`,
  )

  expect read_save(text.replace("NOW", "{edition}")) is none
}
