import json
import test_tabs { BrowserTab, css, open_blank_tab, open_tab, wait }
import ../helpers { fly, open_after, open_game, read_all }
import ../rules/game { Game, Move }
import ../rules/players { moves_for }
import ../session { Save }

with test_tabs

const cannot_be_read = "Your saved game can't be read"
const other_rules = "Your game was saved under different rules"

// The game wrote this before there were editions, five journeys in.
const from_the_first_edition =
  `{"seed":44,"moves":[{"fly_to":2},{"fly_to":2},{"fly_to":2},{"fly_to":3},{"fly_to":3},`
    + `{"fly_to":3},{"fly_to":24},{"fly_to":4},{"fly_to":27},{"fly_to":29},{"fly_to":8},`
    + `{"fly_to":14},{"fly_to":18},{"fly_to":17},{"fly_to":1},{"restore":17},"migrate",`
    + `{"restore":24},"migrate",{"restore":14},"migrate",{"restore":29},"migrate"]}`

const from_before_storms = `{"edition":2,"seed":44,"moves":[{"fly_to":2}]}`

const from_a_later_edition = `{"edition":1000,"seed":44,"moves":[{"fly_to":2},"hibernate"]}`

// Saves that can't be played, each with what the page says of it.
const unplayable: List<(Text, Text)> = [
  ("[broken", cannot_be_read),
  (from_the_first_edition, other_rules),
  (from_a_later_edition, other_rules),
]

fn open_with(text: Str) -> BrowserTab {
  tab = open_blank_tab()
  tab.store(:local, "cranes", text)
  tab.visit("/")
  tab
}

fn expect_notice(tab: BrowserTab, heading: Str, stored: Str) {
  expect read_all(tab, "h2") == [heading] and tab.count(css("main button")) == 1
  expect tab.count(css(".chart, .roost, .standing, dialog")) == 0
  expect tab.stored(:local, "cranes") == stored
}

fn expect_practice(tab: BrowserTab, flight: Int, map: Int) {
  expect read_all(tab, "h2") == ["Practice flight {flight} of 5"]

  // On a phone, the homes' names are the large ones.
  expect read_all(tab, ".large-name") + read_all(tab, ".place text")
    == Game(map).land.places.map(place => place.name)
  expect tab.count(css(".save-notice")) == 0
}

test "with nothing stored, the game opens on map 17 with no notice" {
  tab = open_tab("/")
  expect_practice(tab, 1, 17)
  expect tab.stored(:local, "cranes") is none
}

test "a save that can't be read stays until a new flock is accepted" {
  text = each("[broken", "nonsense", "")
  tab = open_with(text)
  expect_notice(tab, cannot_be_read, text)
  tab.reload()
  expect_notice(tab, cannot_be_read, text)
  tab.click("Raise a new flock")
  expect_practice(tab, 1, 17)
  tab.reload()
  expect_practice(tab, 1, 17)
}

test "a save from another edition stays until a new flock on the same map is accepted" {
  text = each(from_the_first_edition, from_before_storms, from_a_later_edition)
  tab = open_with(text)
  expect_notice(tab, other_rules, text)
  tab.reload()
  expect_notice(tab, other_rules, text)
  tab.click("Raise a new flock on map 44")
  expect_practice(tab, 1, 44)
  wait(1s)
  tab.click(css("#place-2"))
  tab.reload()
  expect_practice(tab, 2, 44)
}

test "a double click on the offer doesn't go on to make the new flock's first move" {
  set_time_limit(120s)
  tab = open_with(from_a_later_edition)
  for (width, height) in [(1280, 800), (1000, 500), (700, 1000), (390, 800), (390, 1100)] {
    tab.resize(width, height)
    tab.store(:local, "cranes", from_a_later_edition)
    wait(1s)
    tab.double_click("Raise a new flock on map 44")
    wait(5s)
    expect_practice(tab, 1, 44)
  }
}

test "another tab's unplayable save ends a flight, and takes away the dialog that would replace it" {
  (text, heading) = unplayable[each(0..unplayable.size)]
  tab = open_after(1)
  tab.click("Watch them fly north")
  tab.click("New flock")
  tab.store(:local, "cranes", text)
  expect_notice(tab, heading, text)
  wait(15s)
  expect_notice(tab, heading, text)
  tab.click(css(".save-notice button"))
  expect read_all(tab, "h2") == ["Practice flight 1 of 5"]
}

test "no control writes over an unplayable save that this tab hasn't heard of" {
  set_time_limit(120s)
  led = moves_for(17, journeys: 1)
  presses: List<(List<Move>, List<Text>)> = [
    ([], ["Fly to Hollow Fen"]),
    ([], [css("#place-2")]),
    ([], ["New flock", "Hatch the eggs"]),
    (led, ["Restore Fox Bog"]),
    (led, ["Watch them fly north"]),
    (led + [:restore(17)], ["Undo"]),
  ]

  (text, heading) = unplayable[each(0..unplayable.size)]
  tab = open_game([])
  for (moves, controls) in presses {
    tab.store(:local, "cranes", json.encode(Save(moves: moves)))
    tab.store(:local, "cranes", text, is_heard: false)
    for control in controls { tab.click(control) }
    wait(1s)
    expect_notice(tab, heading, text)
  }
}

test "an offer that's out of date doesn't replace the game that another tab has begun" {
  tab = open_with("[broken")
  begun = json.encode(Save(4, [:fly_to(2)]))
  tab.store(:local, "cranes", begun, is_heard: false)
  tab.click("Raise a new flock")
  expect_practice(tab, 2, 4)
  expect tab.stored(:local, "cranes") == begun
}

test "accepting in one tab opens the new flock in both" {
  first = open_with("[broken")
  second = open_tab("/")
  second.click("Raise a new flock")
  for tab in [first, second] { expect_practice(tab, 1, 17) }
}

test "a new flock can be played when it can't be saved" {
  tab = open_with(each("[broken", from_a_later_edition.replace("44", "17")))
  tab.set_storage_full(true)
  tab.click(css(".save-notice button"))
  wait(1s)
  fly(tab, ["Hollow Fen", "Hollow Fen"])
  expect_practice(tab, 3, 17)
}

test "moves that couldn't be saved aren't written later over another tab's unplayable save" {
  (text, heading) = unplayable[each(0..unplayable.size)]
  tab = open_game([])
  tab.set_storage_full(true)
  fly(tab, ["Hollow Fen"])
  tab.set_storage_full(false)
  is_heard = each(true, false)
  tab.store(:local, "cranes", text, is_heard: is_heard)
  if not is_heard { fly(tab, ["Hollow Fen"]) }
  wait(2m)
  expect_notice(tab, heading, text)
  tab.click(css(".save-notice button"))
  expect read_all(tab, "h2") == ["Practice flight 1 of 5"]
}
