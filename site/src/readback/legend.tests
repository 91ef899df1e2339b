import test_tabs { BrowserTab, css, open_tab }
import ../helpers { open_after, read_all, store_save }
import ./plain { after_each_move }

with test_tabs

// A route of one place draws nothing.
const drawings: List<(Text, Text)> = [
  (".reach", "their range"),
  (".route-yours[points*=' '], .route-faded", "your way"),
  (".route-expected, .route-flown[points*=' ']", "their way"),
  (".route-worn", "earlier ways"),
  (".sight", "in sight"),
  (".hunger", "hunger"),
  (".chart .storm", "storm"),
]

fn drawn(tab: BrowserTab) -> List<Text> {
  drawings.filter(((selector, _)) => tab.count(css(selector)) > 0).map(drawing => drawing.1)
}

test "the key lists just what's drawn, after every move of a game" {
  set_time_limit(120s)
  tab = open_tab("/")
  var seen = Set<Text>()
  for (save, _) in after_each_move(42) {
    store_save(tab, save)
    for section in ["Atlas", "Journal"] {
      tab.click(section)
      expect read_all(tab, ".legend li") == drawn(tab)
      for label in drawn(tab) { seen.add(label) }
    }
  }

  expect seen.size == drawings.size
}

test "the key to a bird's own map has its way, if it has flown one, and the storm" {
  set_time_limit(120s)
  tab = open_after(8, tend: true)
  tab.click("Flock")
  expect read_all(tab, ".legend li") == ["this bird's way", "storm"]
  expect drawn(tab) == ["their way", "storm"]
  tab.click("Sol")
  expect read_all(tab, ".legend li") == ["storm"] and drawn(tab) == ["storm"]
}
