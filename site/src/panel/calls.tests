import test_tabs { BrowserTab, css, open_tab, wait }
import ../helpers { marker, open_after, open_game, read_all }
import ../map_17 {
  copper_pools, crow_oak, fox_bog, hollow_fen, lark_mere, led_game, moon_mere, pilgrim_oak,
  sedge_pools, sorrel_flats,
}
import ../rules/players { moves_for }

with test_tabs

const list = "Call them back to an old stop"

// By the autumn of year 5, Ada has cut six of your stops, and means to cut Bittern Fen next.
fn open_year_five() -> BrowserTab { open_after(8, tend: true) }

fn notices(tab: BrowserTab) -> List<Text> { read_all(tab, ".restored span, .called span") }

fn their_way(tab: BrowserTab) -> Text? { tab.attribute(css(".route-expected"), "points") }

test "the list is folded, and a call replaces the leader's own change until it's undone" {
  set_time_limit(120s)
  tab = open_year_five()
  uncalled = their_way(tab)
  expect read_all(tab, ".calls b") == []
  tab.click(list)
  expect read_all(tab, ".calls .name") == [
    "Crow Oak landmark", "Moon Mere thin marsh", "Pilgrim Oak landmark", "Teal Fen thin marsh",
    "Thistle Oak landmark", "Sedge Pools thin marsh",
  ]

  tab.click("Call them back to Crow Oak")
  expect read_all(tab, ".intent") == ["Ada leads, and means to go back to Crow Oak."]
  expect their_way(tab) != uncalled and not tab.is_visible(list)
  tab.click("Undo the call")
  expect read_all(tab, ".intent") == ["Ada leads, and means to cut the corner at Bittern Fen."]
  expect their_way(tab) == uncalled and tab.is_visible(list)
}

test "a call and a restoration both outlast a reload, and each has its own Undo until they fly" {
  set_time_limit(120s)
  (restored, called) = ("You restored Moon Mere.", "You called them back to Moon Mere.")
  tab = open_year_five()
  tab.click(list)

  // The marsh is on the list, but a click on the map restores it.
  tab.click(marker(moon_mere))
  expect notices(tab) == [restored]
  tab.click("Call them back to Moon Mere")
  way = their_way(tab)
  tab.reload()
  expect notices(tab) == [restored, called] and their_way(tab) == way

  tab.click(css(".restored button"))
  expect notices(tab) == [called] and tab.count(css("#place-{moon_mere} .food-thin")) == 1
  expect their_way(tab) == way
  tab.click(marker(moon_mere))
  tab.click("Undo the call")
  expect notices(tab) == [restored] and tab.count(css("#place-{moon_mere} .food-rich")) == 1

  tab.click(list)
  tab.click("Call them back to Crow Oak")
  tab.click("Watch them fly south")
  expect notices(tab).size == 2 and tab.count(css(".restored button, .called button")) == 0
  tab.click("Skip")
  expect notices(tab) == [] and tab.is_visible(list) and read_all(tab, ".calls b") == []
}

test "pointing at a call picks out its place on the map, but not the offer to restore it" {
  set_time_limit(120s)
  tab = open_year_five()
  tab.click("Other marshes")
  tab.click(list)
  tab.focus("Call them back to Moon Mere")
  expect read_all(tab, ".choice.pointed b") == ["Moon Mere"]
    and tab.count(css(".calls .pointed")) == 1
  expect tab.count(css("#place-{moon_mere}.pointed")) == 1
  tab.press("enter")
  expect notices(tab) == ["You called them back to Moon Mere."]
  expect tab.count(css(".pointed")) == 0
}

test "pointing at the offer to restore a marsh picks out its place, but not the call to it" {
  set_time_limit(120s)
  tab = open_after(8)
  for folded in ["Other marshes", list] { tab.press_in(folded, "enter") }
  stops = read_all(tab, ".calls b")
  expect stops.size == 6 and stops.has("Moon Mere")
  tab.focus("Restore Moon Mere")
  expect read_all(tab, ".choice.pointed b, .place.pointed text") == ["Moon Mere", "Moon Mere"]
  expect tab.count(css(".calls .pointed")) == 0
  tab.press("enter")
  expect notices(tab) == ["You restored Moon Mere."] and read_all(tab, ".calls b") == stops
}

test "the focus can pick out a call while the pointer picks out an offer" {
  set_time_limit(120s)
  tab = open_year_five()
  for folded in ["Other marshes", list] { tab.press_in(folded, "enter") }
  wait(1s)
  tab.focus("Call them back to Crow Oak")
  tab.hover("Restore Moon Mere")
  expect read_all(tab, ".place.pointed text") == ["Moon Mere", "Crow Oak"]
  expect read_all(tab, ".choice.pointed b") == ["Moon Mere", "Crow Oak"]
  tab.hover(list)
  expect read_all(tab, ".choice.pointed b, .place.pointed text") == ["Crow Oak", "Crow Oak"]
}

// Each tab saves its move before it has heard of the other's.
test "if two tabs call at once, only the first counts, and one Undo takes it back in both" {
  tab = open_game(
    moves_for(17, journeys: 8) + [:call(moon_mere), :restore(fox_bog), :call(crow_oak)]
  )
  other = open_tab("/")
  expect notices(other) == ["You restored Fox Bog.", "You called them back to Moon Mere."]
  tab.click("Undo the call")
  for shown in [tab, other] { expect notices(shown) == ["You restored Fox Bog."] }
}

test "there's no list during practice, while you lead, or after the end" {
  moves = moves_for(17)
  expect not open_game(each(moves[..0], moves[..7], moves[..])).is_visible(list)
}

test "in the first spring, the list has just the stops that the leader missed" {
  expect not open_after(1).is_visible(list)
  tab = open_game(moves_for(2, journeys: 1), seed: 2)
  tab.click(list)
  expect read_all(tab, ".calls b") == ["Crow Slough"]
}

test "when a call costs them their way round, the journal names the places that one would join" {
  set_time_limit(120s)
  var moves = led_game
  for marsh in [sorrel_flats, sedge_pools, copper_pools, moon_mere, lark_mere, hollow_fen] {
    if marsh == copper_pools { moves.push(:call(pilgrim_oak)) }
    moves.extend([:restore(marsh), :migrate])
  }

  tab = open_game(moves + [:restore(sedge_pools)])
  coming = "A storm will come in autumn, where the map shows it."
  expect read_all(tab, ".omen")
    == ["{coming} They know a way round it, by Salt Slough and Rush Bog."]
  for control in [list, "Call them back to Thistle Oak"] { tab.click(control) }
  expect read_all(tab, ".omen") == ["{coming} They know no way round from Lark Mere to Teal Fen."]

  for control in ["Watch them fly north", "Skip"] { tab.click(control) }
  wait(1s)
  tab.click(marker(lark_mere))
  expect read_all(tab, ".journal h2, .restored span")
    == ["Autumn, year 5", "You restored Lark Mere."]
  expect read_all(tab, ".storm-warning") == [
    "They know no way round from Lark Mere to Teal Fen, and will fly through the storm from Lark Mere to Teal Fen. Each bird has one chance in three of dying on that leg.",
  ]

  for control in ["Watch them fly south", "Skip"] { tab.click(control) }
  expect read_all(tab, ".roll span") == ["29 set out", "15 arrived", "1 stayed behind", "13 died"]
  downed = read_all(tab, ".report li").filter(line => line.contains("died in the storm"))
  expect downed.sum(line => line.replace(" and ", ", ").split_text(", ").list().size) == 11
}
