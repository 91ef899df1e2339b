import test_tabs { css, wait }
import ../helpers { open_after, open_game, read_all }
import ../map_17 { led_game }
import ../rules/players { careless_moves, moves_for }

with test_tabs

test "the atlas is blank until the first journey is over" {
  tab = open_game([])
  tab.click("Atlas")
  expect tab.has_text(css(".empty"), "The atlas is blank.") and tab.count(css(".route")) == 0
}

test "each plate gives its length, and opens that journey on the map" {
  tab = open_after(3)
  tab.click("Atlas")
  expect read_all(tab, ".plate .length") == ["1,829 km", "1,829 km", "1,719 km"]
  expect read_all(tab, ".comparison")
    == ["They flew 1,719 km, 110 km less than you, and kept 11 of your 12 stops."]
  expect tab.attribute(css(".route-flown"), "points")
    == tab.attribute(css(".plate:last-child .flown"), "points")

  tab.click("Spring, year 2")
  expect tab.has_text(css(".comparison"), "just as far as you")
    and read_all(tab, ".roll i") == ["Spring, year 2"]
  tab.click("Autumn, year 1")
  expect read_all(tab, ".comparison") == ["You led them 1,829 km, and taught them 12 stops."]
  expect tab.count(css(".route-flown")) == 0 and tab.count(css(".route-yours")) == 1
}

test "opening the atlas ends a flight, and it always opens at the latest journey" {
  tab = open_game(led_game + [:migrate])
  tab.click("Watch them fly south")
  wait(1s)
  expect tab.count(css(".trail")) == 1
  tab.click("Atlas")
  open_plate = ".plate[aria-pressed=true] small:not(.length)"
  expect tab.count(css(".trail")) == 0 and read_all(tab, open_plate) == ["Autumn 2"]
  expect read_all(tab, ".comparison")
    == ["They flew 1,719 km, 110 km less than you, and kept 11 of your 12 stops."]

  tab.click("Autumn, year 1")
  expect read_all(tab, open_plate) == ["Autumn 1"]
  tab.click("Journal")
  expect read_all(tab, ".journal h2") == ["Spring, year 3"]
  tab.click("Atlas")
  expect read_all(tab, open_plate) == ["Autumn 2"]
}

test "a dropped stop's thread ends, and a stop that the cranes found isn't counted as yours" {
  tab = open_after(11, tend: true)
  tab.click("Atlas")
  expect tab.attribute(css(".route-flown"), "points")
    == "475.5,72.0 346.0,244.2 333.1,424.8 270.2,589.2 436.4,915.0"
  expect tab.has_text(css(".comparison"), "kept 1 of your 12 stops")
  expect read_all(tab, ".weave li:not(.yours) span") == ["Elk Flats", "Salt Slough"]
  expect read_all(tab, ".weave li:nth-child(8) span") == ["Pilgrim Oak"]
  expect tab.count(css(".weave li:nth-child(8) .visited")) == 2
}

test "the two stops that every chick missed are counted neither as taught nor as forgotten" {
  set_time_limit(120s)
  tab = open_game(careless_moves(107), seed: 107)

  // The flock knows none of these six. It rode past the first two, and has forgotten the others.
  expect [36, 18, 30, 12, 4, 6].all(id => tab.count(css("#place-{id}.unknown")) == 1)
  expect tab.has_text(css(".epilogue"), "Of your 21 stops, 4 have passed out of living memory.")
  tab.click("Atlas")
  tab.click("Autumn, year 1")
  expect read_all(tab, ".comparison")
    == ["You led them 3,182 km, and taught them 19 of your 21 stops."]
}

// Hugo, the last bird, flew by Cattail Fen to Lone Mere, and starved on the next leg.
test "a journey that no bird finished ends where the last one was lost" {
  set_time_limit(120s)
  tab = open_game(moves_for(19, tend: false), seed: 19)
  tab.click("Open the atlas")
  expect read_all(tab, ".report li") == ["Hugo died of hunger after leaving Lone Mere."]
  expect read_all(tab, ".comparison")
    == ["None of them arrived. The furthest that any got was Lone Mere, after 572 km."]
  expect read_all(tab, ".plate:last-child .length") == ["572 km"]
  expect read_all(tab, ".weave li:has(.current.visited) span") == ["Cattail Fen", "Lone Mere"]
}
