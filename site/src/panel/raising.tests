import test_tabs { css }
import ../helpers { fly, marker, open_game, read_all }
import ../map_17 { hollow_fen, lark_mere, summer }

with test_tabs

test "each practice flight gives what its button promised" {
  tab = open_game([])
  expect read_all(tab, ".choice .effect")
    == ["+1 trust, +5 km range", "+15 km range", "+15 km range"]
  fly(tab, ["Hollow Fen", "Cinder Mill", "Fox Bog"])
  expect read_all(tab, ".journal h2") == ["Practice flight 4 of 5"]
  expect read_all(tab, ".gauge b") == ["175 km", "1 of 5"]
  tab.reload()
  fly(tab, ["Hollow Fen", "Hollow Fen"])
  expect read_all(tab, ".journal h2") == ["Lead them to Winter Bay"]
}

// With reduced motion, a flight is over at once. Asking for it also moves this test to Chromium.
test "a click on the map flies there, unless it's out of range" {
  set_time_limit(120s)
  tab = open_game([])
  tab.set_reduced_motion(true)
  tab.click(marker(lark_mere))
  expect read_all(tab, ".gauge b") == ["140 km", "0 of 5"]
  tab.click(marker(hollow_fen))
  expect read_all(tab, ".gauge b") == ["145 km", "1 of 5"]
}

test "the legs on offer are those in range that haven't been visited" {
  tab = open_game(summer)
  fly(tab, ["Hollow Fen", "Crow Oak"])
  expect read_all(tab, ".choice b") == ["Bittern Fen", "Amber Butte", "Elk Flats"]
  expect read_all(tab, ".place.open text") == read_all(tab, ".choice b")
  expect read_all(tab, ".choice .effect") == ["125 km", "182 km", "139 km"]
  expect read_all(tab, ".gauge b")[0] == "{400 - 121} km"
  expect tab.attribute(css(".route-yours"), "points") == "475.5,72.0 365.7,125.2 247.0,146.2"
}

test "a leg that the chicks are too hungry for is flagged, and they ride it in the van" {
  tab = open_game(List.filled(5, :fly_to(hollow_fen)))
  fly(tab, ["Cinder Mill", "Alder Mill"])
  expect tab.has_text("Fly to Fox Bog", "8 too hungry for 130 km")
  fly(tab, ["Fox Bog"])
  expect tab.has_text(
    css(".alert"),
    "Ada, Bram, Cleo, Dash, Effie, Finn, Greta and Hugo went by van",
  )
  expect read_all(tab, ".gauge b")[1] == "0 of 8"
}

test "chicks that are in the van aren't drawn in the air" {
  tab = open_game(List.filled(5, :fly_to(hollow_fen)))
  fly(tab, ["Cinder Mill", "Alder Mill"])
  tab.click("Fly to Fox Bog")
  expect tab.count(css(".sky .van")) == 1 and tab.count(css(".sky .bird")) == 0
}
