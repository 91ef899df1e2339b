// Plays the example in README.md, so change the two together.
import test_tabs { css, wait }
import ./helpers { fly, open_with, read_all }
import ./map_17 { sorrel_flats }

test "the example on map 17 plays out as it's shown" with test_tabs {
  set_time_limit(120s)
  tab = open_with(none)
  fly(tab, ["Hollow Fen", "Hollow Fen", "Hollow Fen", "Cinder Mill", "Cinder Mill"])
  fly(tab, [
    "Hollow Fen", "Crow Oak", "Bittern Fen", "Moon Mere", "Pilgrim Oak", "Lark Mere",
    "Sorrel Flats", "Copper Pools", "Teal Fen", "Thistle Oak", "Sedge Pools", "Gallows Slough",
    "Winter Bay",
  ])

  expect read_all(tab, ".journal h2, .intent")
    == ["Spring, year 2", "Ada leads, and means to retrace its last journey."]
  expect tab.count(css("#place-{sorrel_flats} .food-dry")) == 1
  for control in ["Restore Sorrel Flats", "Watch them fly north"] { tab.click(control) }
  wait(15s)
  expect read_all(tab, ".roll span") == ["8 set out", "8 arrived"]

  expect read_all(tab, ".intent") == ["Ada leads, and means to cut the corner at Pilgrim Oak."]
  tab.click("Watch them fly south")
  wait(15s)
  tab.click("Atlas")
  expect read_all(tab, ".comparison")
    == ["They flew 1,719 km, 110 km less than you, and kept 11 of your 12 stops."]
}
