import test_tabs { css }
import ../helpers { open_after, open_game, read_all }
import ../rules/players { careless_moves, moves_for }

with test_tabs

test "the atlas is blank until the first journey is over" {
  tab = open_game([])
  tab.click("Atlas")
  expect tab.has_text(css(".empty"), "The atlas is blank.") and tab.count(css(".route")) == 0
}

test "each plate gives its length, and opens that journey on the map" {
  tab = open_after(3)
  tab.click("Atlas")
  expect read_all(tab, ".plate .length") == ["1,829 km", "1,829 km", "1,719 km"]
  expect read_all(tab, ".comparison")
    == ["They flew 1,719 km, 110 km less than you, and kept 11 of your 12 stops."]
  expect tab.attribute(css(".route-flown"), "points")
    == tab.attribute(css(".plate:last-child .flown"), "points")

  tab.click("Spring, year 2")
  expect tab.has_text(css(".comparison"), "just as far as you")
    and read_all(tab, ".roll i") == ["Spring, year 2"]
  tab.click("Autumn, year 1")
  expect read_all(tab, ".comparison") == ["You led them 1,829 km, and taught them 12 stops."]
  expect tab.count(css(".route-flown")) == 0 and tab.count(css(".route-yours")) == 1
}

test "a dropped stop's thread ends, and a stop that the cranes found isn't counted as yours" {
  tab = open_after(11, tend: true)
  tab.click("Atlas")
  expect tab.attribute(css(".route-flown"), "points")
    == "475.5,72.0 346.0,244.2 490.6,458.6 588.9,553.0 538.8,841.9 436.4,915.0"
  expect tab.has_text(css(".comparison"), "kept 3 of your 12 stops")
  expect read_all(tab, ".weave li:not(.yours) span") == ["Elk Flats"]
  expect read_all(tab, ".weave li:nth-child(8) span") == ["Pilgrim Oak"]
  expect tab.count(css(".weave li:nth-child(8) .visited")) == 2
}

test "the two stops that every chick missed are counted neither as taught nor as forgotten" {
  set_time_limit(120s)
  tab = open_game(careless_moves(7), seed: 7)

  // The flock knows none of these ten. It rode past the first two, and has forgotten the others.
  expect [16, 18, 5, 10, 17, 19, 25, 28, 32, 33].all(
    id => tab.count(css("#place-{id}.unknown")) == 1
  )
  expect tab.has_text(css(".epilogue"), "Of your 24 stops, 8 have passed out of living memory.")
  tab.click("Atlas")
  tab.click("Autumn, year 1")
  expect read_all(tab, ".comparison")
    == ["You led them 3,706 km, and taught them 22 of your 24 stops."]
}

// Kit, the last bird, flew by Rush Pools to Amber Tower, and starved on the next leg.
test "a journey that no bird finished ends where the last one was lost" {
  set_time_limit(120s)
  tab = open_game(moves_for(5, tend: false), seed: 5)
  tab.click("Open the atlas")
  expect read_all(tab, ".report li") == ["Kit died of hunger after leaving Amber Tower."]
  expect read_all(tab, ".comparison")
    == ["None of them arrived. The furthest that any got was Amber Tower, after 528 km."]
  expect read_all(tab, ".plate:last-child .length") == ["528 km"]
  expect read_all(tab, ".weave li:has(.current.visited) span") == ["Amber Tower", "Rush Pools"]
}
