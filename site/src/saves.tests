// A move must never be lost. The notice for a save that can't be played is tested in panel/.
import test_tabs { css, open_tab, wait }
import ./helpers { open_after, open_with, read_all, store_text }
import ./map_17 { summer }
import ./rules/players { moves_for }

with test_tabs

test "a save reads back as it was written" (seed: MapNumber, moves: List<Move>) {
  expect read_save(json.encode(Save(seed, moves))) == Save { edition, seed, moves }
}

test "a save with a part that's missing or wrong isn't taken for a new game" {
  text = each(
    `{}`,
    `null`,
    `{"edition":NOW,"moves":[]}`,
    `{"edition":NOW,"seed":44}`,
    `{"edition":NOW,"seed":0,"moves":[]}`,
    `{"edition":NOW,"seed":44,"moves":["hibernate"]}`,
    `{"edition":"next","seed":44,"moves":[]}`,
  )

  expect read_save(text.replace("NOW", "{edition}")) is none
}

// A killed browser may have kept nothing that the page did to `:local`. What it keeps of `:unsent`
// is tried by test/killed_browser.mjs.
test "whatever changes the game, it comes back that way after the browser is killed" {
  set_time_limit(120s)
  (led, later) = (moves_for(17, journeys: 1), moves_for(17, journeys: 3))
  presses: List<(Text?, List<Text>)> = [
    (none, ["Fly to Hollow Fen"]),
    (json.encode(Save(moves: summer)), [css("#place-2")]),
    (json.encode(Save(moves: led)), ["Restore Fox Bog"]),
    (json.encode(Save(moves: led)), ["Watch them fly north"]),
    (json.encode(Save(moves: led + [:restore(17)])), ["Undo"]),
    (
      json.encode(Save(moves: later)),
      ["Call them back to an old stop", "Call them back to Pilgrim Oak"],
    ),
    (json.encode(Save(moves: later + [:call(6)])), ["Undo the call"]),
    (json.encode(Save(moves: later)), ["New flock", "Hatch the eggs"]),
    ("[broken", ["Raise a new flock"]),
    (`{"edition":2,"seed":44,"moves":[]}`, ["Raise a new flock on map 44"]),
  ]

  (on_disk, controls) = presses[each(0..presses.size)]
  tab = open_with(on_disk, area: :local)
  found = tab.screen()
  for control in controls { tab.click(control) }
  wait(15s)
  left = tab.screen()
  expect left != found

  for key in tab.stored_keys(:local) { tab.store(:local, key, none, is_heard: false) }
  store_text(tab, on_disk, area: :local, is_heard: false)
  tab.reload()
  expect tab.screen() == left
}

test "a move in a second tab ends the first tab's flight, and both show the same season" {
  first = open_after(1)
  second = open_tab("/")
  first.click("Watch them fly north")
  second.click("Watch them fly south")
  second.click("Skip")
  for tab in [first, second] { expect read_all(tab, ".journal h2") == ["Spring, year 3"] }
}

test "the game goes on when nothing can be saved" {
  tab = open_after(1)
  tab.set_storage_full(true)
  for heading in ["north", "south"] {
    tab.click("Watch them fly {heading}")
    tab.click("Skip")
  }

  expect read_all(tab, ".journal h2") == ["Spring, year 3"]
}
