import json
import test_tabs { BrowserTab, TabStorageArea, css, open_tab, wait }
import ../controls { controls }
import ../helpers {
  fly, marker, open_after, open_game, open_with, read_all, store_save, store_text, stored_save,
  stored_text,
}
import ../map_17 { cinder_mill, hollow_fen, place_named }
import ../rules/game { Game }
import ../saves { Save }

with test_tabs

const cannot_be_read = "Your saved game can't be read"
const other_rules = "Your game was saved under different rules"

// The game wrote this before there were editions, five journeys in.
const from_the_first_edition =
  `{"seed":44,"moves":[{"fly_to":2},{"fly_to":2},{"fly_to":2},{"fly_to":3},{"fly_to":3},`
    + `{"fly_to":3},{"fly_to":24},{"fly_to":4},{"fly_to":27},{"fly_to":29},{"fly_to":8},`
    + `{"fly_to":14},{"fly_to":18},{"fly_to":17},{"fly_to":1},{"restore":17},"migrate",`
    + `{"restore":24},"migrate",{"restore":14},"migrate",{"restore":29},"migrate"]}`

const from_before_storms = `{"edition":2,"seed":44,"moves":[{"fly_to":2}]}`

// The game wrote this in the spring of year 6, just before there were calls.
const from_before_calls =
  `{"edition":3,"seed":17,"moves":[{"fly_to":2},{"fly_to":2},{"fly_to":2},{"fly_to":3},`
    + `{"fly_to":3},{"fly_to":2},{"fly_to":26},{"fly_to":8},{"fly_to":4},{"fly_to":6},{"fly_to":16},`
    + `{"fly_to":17},{"fly_to":13},{"fly_to":20},{"fly_to":11},{"fly_to":19},{"fly_to":15},`
    + `{"fly_to":1},{"restore":17},"migrate",{"restore":19},"migrate",{"restore":13},"migrate",`
    + `{"restore":2},"migrate",{"restore":16},"migrate",{"restore":2},"migrate",{"restore":15},`
    + `"migrate",{"restore":16},"migrate",{"restore":30}]}`

pub const from_a_later_edition = `{"edition":1000,"seed":44,"moves":[{"fly_to":2},"hibernate"]}`

// Saves that can't be played, each with what the page says of it.
const unplayable: List<(Text, Text)> = [
  ("[broken", cannot_be_read),
  (from_the_first_edition, other_rules),
  (from_a_later_edition, other_rules),
]

// The page used to save in `:local`.
const areas: List<TabStorageArea> = [:local, :unsent]

fn expect_notice(tab: BrowserTab, heading: Str, stored: Str, area: TabStorageArea = :unsent) {
  expect read_all(tab, "h2") == [heading] and tab.count(css("main button")) == 1
  expect tab.count(css(".chart, .roost, .standing, dialog")) == 0
  expect stored_text(tab, area: area) == stored
  expect areas.count(it => stored_text(tab, area: it) is not none) == 1
}

pub fn expect_practice(tab: BrowserTab, flight: Int, map: Int) {
  expect read_all(tab, "h2") == ["Practice flight {flight} of 5"]

  // On a phone, the homes' names are the large ones.
  expect read_all(tab, ".large-name") + read_all(tab, ".place text")
    == Game(map).land.places.map(place => place.name)
  expect tab.count(css(".save-notice")) == 0
}

test "with nothing stored, the game opens on map 17 with no notice" {
  tab = open_tab("/")
  expect_practice(tab, 1, 17)
  expect areas.all(area => stored_text(tab, area: area) is none)
}

// What's expected here was read from the page that wrote the save.
test "a save from before there were calls opens with no notice, and the same flock and atlas" {
  set_time_limit(120s)
  tab = open_with(from_before_calls, area: :local)
  expect read_all(tab, ".save-notice, .standing, .journal h2, .restored span")
    == ["Year 6 of 10 · 29 cranes", "Spring, year 6", "You restored Fox Bog."]

  tab.click("Atlas")
  expect read_all(tab, ".plate .length") == [
    "1,829 km", "1,829 km", "1,719 km", "1,638 km", "1,610 km", "1,468 km", "1,312 km", "1,290 km",
    "1,094 km",
  ]

  tab.click("Flock")
  expect read_all(tab, "tbody tr") == [
    "Ada leader 5 102 16",
    "Finn 5 102 16",
    "Bram 5 100 17",
    "Cleo 5 100 16",
    "Dash 5 100 16",
    "Greta 5 100 16",
    "Effie 5 99 16",
    "Hugo 5 99 16",
    "Iris 3 44 12",
    "Juno 3 44 13",
    "Kit 3 44 12",
    "Lumi 3 44 13",
    "Milo 3 44 13",
    "Nell 2 23 10",
    "Otis 2 23 12",
    "Pip 2 23 10",
    "Quill 2 23 10",
    "Rue 2 23 10",
    "Sol 1 6 6",
    "Tove 1 6 6",
    "Uma 1 6 6",
    "Vesper 1 6 6",
    "Wynn 1 6 6",
    "Xan 1 6 6",
    "Yara 1 6 6",
    "Zeph 1 6 6",
    "Arlo 1 6 6",
    "Bea 1 6 6",
    "Cosmo 1 6 6",
  ]
}

test "a game that was saved in `:local` goes on from there, and is gone once it's replaced" {
  set_time_limit(120s)
  tab = open_with(from_before_calls, area: :local)
  for control in ["Watch them fly north", "Skip"] { tab.click(control) }
  tab.reload()
  expect read_all(tab, ".journal h2") == ["Autumn, year 6"]
  tab.click("Atlas")
  expect tab.count(css(".plate")) == 10

  tab.click("New flock")
  tab.type("Map number", "17")
  tab.click("Hatch the eggs")
  tab.reload()
  expect_practice(tab, 1, 17)
}

test "what a kill took comes back in place of an older save, which wasn't written over it" {
  tab = open_with(each(from_before_calls, from_before_storms, "[broken"), area: :local)
  wait(5s)
  expect stored_text(tab) is none
  store_save(tab, Save(4, [:fly_to(2)]))
  expect_practice(tab, 2, 4)
}

test "the first move goes on from what an older page has saved since this one opened" {
  tab = open_with(json.encode(Save(17, [])), area: :local)
  store_text(
    tab,
    json.encode(Save(17, [:fly_to(cinder_mill)])),
    area: :local,
    is_heard: each(true, false),
  )
  fly(tab, ["Hollow Fen"])
  expect stored_save(tab) == Save(17, [:fly_to(cinder_mill), :fly_to(hollow_fen)])
}

test "a save that can't be read stays until a new flock is accepted" {
  set_time_limit(120s)
  text = each("[broken", "nonsense", "")
  area = areas[each(0..areas.size)]
  tab = open_with(text, area: area)
  expect_notice(tab, cannot_be_read, text, area: area)
  tab.reload()
  expect_notice(tab, cannot_be_read, text, area: area)
  tab.click("Raise a new flock")
  expect_practice(tab, 1, 17)
  tab.reload()
  expect_practice(tab, 1, 17)
}

test "an older game doesn't stand in for a save that can't be read, and goes when that does" {
  tab = open_with(json.encode(Save(4, [:fly_to(2)])), area: :local)
  store_text(tab, "[broken", is_heard: false)
  tab.reload()
  expect read_all(tab, "h2") == [cannot_be_read] and tab.count(css(".chart")) == 0
  tab.click("Raise a new flock")
  tab.reload()
  expect_practice(tab, 1, 17)
  expect tab.stored_keys(:local) == []
}

test "a save from another edition stays until a new flock on the same map is accepted" {
  set_time_limit(120s)
  text = each(from_the_first_edition, from_before_storms, from_a_later_edition)
  area = areas[each(0..areas.size)]
  tab = open_with(text, area: area)
  expect_notice(tab, other_rules, text, area: area)
  tab.reload()
  expect_notice(tab, other_rules, text, area: area)
  tab.click("Raise a new flock on map 44")
  expect_practice(tab, 1, 44)
  wait(1s)
  tab.click(marker(place_named("Heron Fen", 44)))
  tab.reload()
  expect_practice(tab, 2, 44)
}

test "another tab's unplayable save ends a flight, and takes away the dialog that would replace it" {
  (text, heading) = unplayable[each(0..unplayable.size)]
  tab = open_after(1)
  tab.click("Watch them fly north")
  tab.click("New flock")
  store_text(tab, text)
  expect_notice(tab, heading, text)
  wait(15s)
  expect_notice(tab, heading, text)
  tab.click(css(".save-notice button"))
  expect read_all(tab, "h2") == ["Practice flight 1 of 5"]
}

test "no control writes over an unplayable save that this tab hasn't heard of" {
  set_time_limit(120s)
  (text, heading) = unplayable[each(0..unplayable.size)]
  tab = open_game([])
  for control in controls() {
    store_save(tab, Save(moves: control.moves))
    store_text(tab, text, is_heard: false)
    control.press(tab)
    wait(1s)
    expect_notice(tab, heading, text)
  }
}

test "an offer that's out of date doesn't replace the game that another tab has begun" {
  tab = open_with("[broken", area: areas[each(0..areas.size)])
  begun = json.encode(Save(4, [:fly_to(2)]))
  store_text(tab, begun, is_heard: false)
  tab.click("Raise a new flock")
  expect_practice(tab, 2, 4)
  expect stored_text(tab) == begun
}

test "accepting in one tab opens the new flock in both" {
  first = open_with("[broken", area: areas[each(0..areas.size)])
  second = open_tab("/")
  second.click("Raise a new flock")
  for tab in [first, second] { expect_practice(tab, 1, 17) }
}

test "a new flock can be played when it can't be saved" {
  set_time_limit(120s)
  tab = open_with(
    each("[broken", from_a_later_edition.replace("44", "17")),
    area: areas[each(0..areas.size)],
  )
  tab.set_storage_full(true)
  tab.click(css(".save-notice button"))
  wait(1s)
  fly(tab, ["Hollow Fen", "Hollow Fen"])
  expect_practice(tab, 3, 17)
  expect tab.has_text(css("body"), "couldn't be saved")
}

test "moves that couldn't be saved aren't written later over another tab's unplayable save" {
  (text, heading) = unplayable[each(0..unplayable.size)]
  tab = open_game([])
  tab.set_storage_full(true)
  fly(tab, ["Hollow Fen"])
  tab.set_storage_full(false)
  is_heard = each(true, false)
  store_text(tab, text, is_heard: is_heard)
  if not is_heard { fly(tab, ["Hollow Fen"]) }
  wait(2m)
  expect_notice(tab, heading, text)
  tab.click(css(".save-notice button"))
  expect read_all(tab, "h2") == ["Practice flight 1 of 5"]
}
