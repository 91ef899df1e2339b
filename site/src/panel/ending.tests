import test_tabs { css, wait }
import ../helpers { open_after, open_game, read_all }
import ../rules/players { moves_for }

with test_tabs

test "a tended flock outlives its founders, and the ending counts what they forgot" {
  set_time_limit(120s)
  tab = open_after(19, tend: true)
  expect read_all(tab, ".journal h2") == ["They know the way"]
  expect tab.has_text(css(".epilogue"), "1,829 km. This autumn 40 cranes")
  expect tab.has_text(css(".epilogue"), "in 916 km")
  taught = [2, 26, 8, 4, 6, 16, 17, 13, 20, 11, 19, 15]
  faint = taught.sum(id => tab.count(css("#place-{id}.unknown")))
  expect faint > 0 and tab.has_text(css(".epilogue"), "Of your 12 stops, {faint} have passed")

  // Twenty-nine arrived in the spring of year 6, and thirty-eight that autumn. In the spring of
  // year 8, one of three stops was yours. That was 945 km, 12% more than the straight line's 844,
  // and the next was 916.
  expect read_all(tab, ".hopes small")
    == ["Autumn, year 3", "Autumn, year 6", "Spring, year 9", "Spring, year 8", "Autumn, year 8"]
}

test "a neglected flock dies out, and every page still draws" {
  set_time_limit(120s)
  tab = open_game(moves_for(22, tend: false), seed: 22)
  expect read_all(tab, ".journal h2") == ["The sky is empty"]
    and tab.count(css(".bird, .figure")) == 0
  tab.click("Open the atlas")

  // Ada, the last founder, stayed behind in the autumn of year 6. Lumi went on alone, and from the
  // spring of year 8 made just one stop, which was yours.
  expect read_all(tab, ".hopes small") == ["Autumn, year 3", "Spring, year 7", "Spring, year 8"]
  expect read_all(tab, ".hopes li:not(.met) span") == [Hope.thriving.title, Hope.their_own.title]
  tab.click("Flock")
  expect tab.is_visible("No cranes are left.")
}

test "starting over needs a real map number, can be canceled, and stops a flight" {
  tab = open_after(1)
  tab.click("New flock")
  for mistake in ["", "0", "ten"] {
    tab.type("Map number", "5")
    tab.type("Map number", mistake)
    expect tab.is_disabled("Hatch the eggs")
  }

  tab.click("Cancel")

  tab.click("Watch them fly north")
  tab.click("New flock")
  tab.type("Map number", "4")
  expect tab.has_text(css("dialog"), "Your flock on map 17 will be lost")
  tab.click("Hatch the eggs")
  expect read_all(tab, ".place text") == Game(4).land.places.map(place => place.name)
  wait(15s)
  expect read_all(tab, ".journal h2") == ["Practice flight 1 of 5"]
}
