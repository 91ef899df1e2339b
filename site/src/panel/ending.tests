import test_tabs { css }
import ../helpers { open_after, open_game, read_all }
import ../map_17 { your_stops }
import ../rules/players { moves_for }

with test_tabs

test "a tended flock outlives its founders, and the ending counts what they forgot" {
  set_time_limit(120s)
  tab = open_after(19, tend: true)
  expect read_all(tab, ".journal h2") == ["They know the way"]
  expect tab.has_text(css(".epilogue"), "1,829 km. This autumn 36 cranes")
  expect tab.has_text(css(".epilogue"), "in 1,030 km")
  faint = your_stops.sum(id => tab.count(css("#place-{id}.unknown")))
  expect faint > 0 and tab.has_text(css(".epilogue"), "Of your 12 stops, {faint} have passed")

  // Twenty-nine arrived in the spring of year 6, and thirty-eight that autumn, when one of three
  // stops was yours. Their shortest route was 935 km, 11% more than the straight line's 844. Five
  // were lost on the way round the last storm.
  expect read_all(tab, ".hopes small")
    == ["Autumn, year 3", "Autumn, year 6", "Spring, year 9", "Autumn, year 6"]
  expect read_all(tab, ".hopes li:not(.met) span")
    == [Hope.straight.title, "Every crane comes through the last storm"]
}

// In the spring of year 5 they flew 915 km, where the straight line is 843. All forty came through
// the storm of year 7 as well as the last.
test "one flock can meet all six hopes" {
  set_time_limit(120s)
  expect read_all(open_game(moves_for(9), seed: 9), ".hopes small") == [
    "Autumn, year 3", "Autumn, year 6", "Spring, year 9", "Spring, year 7", "Spring, year 5",
    "Autumn, year 9",
  ]
}

test "a neglected flock dies out, and every page still draws" {
  set_time_limit(120s)
  tab = open_game(moves_for(22, tend: false), seed: 22)
  expect read_all(tab, ".journal h2") == ["The sky is empty"]
    and tab.count(css(".bird, .figure")) == 0
  tab.click("Open the atlas")

  // Ada, the last founder, starved in the autumn of year 6, when one of three stops was yours. Lumi
  // went on alone, and never flew less than 947 km, where the straight line is 846.
  expect read_all(tab, ".hopes small") == ["Autumn, year 3", "Spring, year 7", "Autumn, year 6"]
  expect read_all(tab, ".hopes li:not(.met) span")
    == [Hope.thriving.title, Hope.straight.title, Hope.weathered.title]
  tab.click("Flock")
  expect tab.is_visible("No cranes are left.")
}
