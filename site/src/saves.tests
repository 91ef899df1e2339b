// A move must never be lost. The notice for a save that can't be played is tested in panel/.
import test_tabs { BrowserTab, open_tab, wait }
import ./controls { controls }
import ./helpers { open_after, open_with, read_all, store_text }

with test_tabs

test "a save reads back as it was written" (seed: MapNumber, moves: List<Move>) {
  expect read_save(json.encode(Save(seed, moves))) == Save { edition, seed, moves }
}

test "a save with a part that's missing or wrong isn't taken for a new game" {
  text = each(
    `{}`,
    `null`,
    `{"edition":NOW,"moves":[]}`,
    `{"edition":NOW,"seed":44}`,
    `{"edition":NOW,"seed":0,"moves":[]}`,
    `{"edition":NOW,"seed":44,"moves":["hibernate"]}`,
    `{"edition":"next","seed":44,"moves":[]}`,
  )

  expect read_save(text.replace("NOW", "{edition}")) is none
}

// A killed browser may have kept nothing that the page did to `:local`. What it keeps of `:unsent`
// is tried by test/killed_browser.mjs.
fn expect_to_outlast_a_kill(on_disk: Text?, change: fn(BrowserTab)) {
  tab = open_with(on_disk, area: :local)
  found = tab.screen()
  change(tab)
  wait(15s)
  left = tab.screen()
  expect left != found

  for key in tab.stored_keys(:local) { tab.store(:local, key, none, is_heard: false) }
  store_text(tab, on_disk, area: :local, is_heard: false)
  tab.reload()
  expect tab.screen() == left
}

test "whatever changes the game, it comes back that way after the browser is killed" {
  set_time_limit(120s)
  control = controls()[each(0..controls().size)]
  on_disk = if control.moves.is_empty() {
    none
  } else {
    some(json.encode(Save(moves: control.moves)))
  }

  expect_to_outlast_a_kill(on_disk, tab => control.press(tab))
}

test "so does a new flock that's raised in place of a save that can't be played" {
  set_time_limit(120s)
  (on_disk, offer) = each(
    ("[broken", "Raise a new flock"),
    (`{"edition":2,"seed":44,"moves":[]}`, "Raise a new flock on map 44"),
  )

  expect_to_outlast_a_kill(on_disk, tab => tab.click(offer))
}

test "a move in a second tab ends the first tab's flight, and both show the same season" {
  first = open_after(1)
  second = open_tab("/")
  first.click("Watch them fly north")
  second.click("Watch them fly south")
  second.click("Skip")
  for tab in [first, second] { expect read_all(tab, ".journal h2") == ["Spring, year 3"] }
}

test "the game goes on when nothing can be saved" {
  tab = open_after(1)
  tab.set_storage_full(true)
  for heading in ["north", "south"] {
    tab.click("Watch them fly {heading}")
    tab.click("Skip")
  }

  expect read_all(tab, ".journal h2") == ["Spring, year 3"]
}
