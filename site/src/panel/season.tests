import test_tabs { css, role, wait }
import ../helpers { marker, open_after, open_game, read_all }
import ../map_17 { fox_bog, led_game, sorrel_flats }
import ../rules/players { moves_for }

with test_tabs

test "only one marsh can be restored, until that's undone or the season turns" {
  set_time_limit(120s)
  tab = open_after(1)
  tab.click("Restore Sorrel Flats")
  tab.click(marker(fox_bog))
  expect tab.count(css("#place-{sorrel_flats} .food-rich")) == 1
    and tab.count(css("#place-{fox_bog} .food-dry")) == 1
  tab.click("Undo")
  tab.click(marker(fox_bog))
  expect tab.count(css("#place-{sorrel_flats} .food-dry")) == 1
    and tab.is_visible("You restored Fox Bog.")

  tab.click("Watch them fly north")
  expect not tab.is_visible(role(:button, "Undo")) and tab.is_disabled("Watch them fly north")
  tab.click("Skip")
  tab.click("Restore Sorrel Flats")
  expect read_all(tab, ".journal h2") == ["Autumn, year 2"]
}

// Each tab saves its move before it has heard of the other's.
test "if two tabs restore a marsh at once, only the first counts, and one Undo takes it back" {
  tab = open_game(led_game + [:restore(sorrel_flats), :restore(fox_bog)])
  expect read_all(tab, ".restored span") == ["You restored Sorrel Flats."]
  expect tab.count(css("#place-{sorrel_flats} .food-rich, #place-{fox_bog} .food-dry")) == 2
  tab.click("Undo")
  expect read_all(tab, ".restored span") == []
  expect tab.count(css("#place-{sorrel_flats} .food-dry, #place-{fox_bog} .food-dry")) == 2
}

test "a marsh that the flock is said to spot is known once it has flown" {
  tab = open_after(1)
  expect tab.has_text("Restore Fox Bog", "they'd spot it")
  tab.click("Restore Fox Bog")
  expect tab.has_text(css(".intent"), "They'll spot Fox Bog from the air")
  tab.click("Watch them fly north")
  expect tab.count(css("#place-{fox_bog}.unknown")) == 1
  wait(15s)
  expect tab.count(css("#place-{fox_bog}.unknown")) == 0
}

test "the corner that the journal says they'll cut is gone from their line, but not from yours" {
  tab = open_after(2)
  expect read_all(tab, ".intent") == ["Ada leads, and means to cut the corner at Pilgrim Oak."]
  at_pilgrim_oak = "191.4,500.6"
  yours = tab.attribute(css(".route-faded"), "points") else ""
  expect yours.contains(at_pilgrim_oak)
  expect tab.attribute(css(".route-expected"), "points") == yours.replace(" {at_pilgrim_oak}", "")
}

test "a leader that went by van isn't said to retrace the stop that it missed" {
  tab = open_game(moves_for(2, journeys: 1), seed: 2)
  expect read_all(tab, ".intent")
    == ["Bram leads, and means to retrace its last journey. Last time, it missed Crow Slough."]
}

// A chick leaves Elk Flats with 360 km in it, flies 353 to a meal of 220, and has 369 to go from
// there.
test "hunger is forecast, and the offered restoration ends it" {
  tab = open_after(14, tend: true)
  expect tab.has_text(css(".alert"), "fly 142 km hungry, on the way to Gallows Slough.")
  expect tab.count(css(".hunger")) == 1
    and tab.has_text("Restore Cattail Mere", "142 km less hunger")

  // That's the last 142 km of the 369 from Salt Slough.
  expect tab.attribute(css(".hunger"), "points") == "435.5,744.6 538.8,841.9"
  tab.click("Restore Cattail Mere")
  expect tab.count(css(".hunger, .alert.danger")) == 0
}

test "a disagreement is reported, and goes to the leader" {
  expect read_all(open_after(8, tend: true), ".dispute")
    == ["Otis remembers Copper Pools as rich, but the flock believes Ada, who found it fair."]
}
