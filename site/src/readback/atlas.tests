import test_tabs { css, open_tab }
import ../helpers { read_all, store_save }
import ./plain { after_each_journey, between_homes, expect_line, in_km, length_of }

with test_tabs

// This flock's route grew longer than the player's for a while.
const map_number = 11

test "every plate has its own date, length and stops, and is compared with yours" {
  set_time_limit(120s)
  tab = open_tab("/")
  (save, game) = after_each_journey(map_number)[18]
  store_save(tab, save)
  tab.click("Atlas")
  (land, yours) = (game.land, game.journeys[0].course)
  var all_said = ""
  for i, journey in game.journeys {
    (season, year) = (if i % 2 == 0 { "Autumn" } else { "Spring" }, (i + 3) / 2)
    (plate, length) = (".plate:nth-child({i + 1})", length_of(journey.course, land))
    kept = between_homes(yours).count(stop => journey.course.has(stop))
    expect read_all(tab, "{plate} small") == ["{season} {year}", in_km(length)]
    expect tab.count(css("{plate} circle:not(.storm)")) == journey.course.size - 2
    expect tab.count(css("{plate} circle.yours")) == kept
    expect_line(tab, "{plate} .flown", journey.course, land)
    expect_line(tab, "{plate} .taught", yours, land)
    if i == 0 { continue }

    tab.click("{season}, year {year}")
    extra = length - length_of(yours, land)
    difference = if extra > 0 { "{in_km(extra)} more" } else { "{in_km(-extra)} less" }
    expect read_all(tab, ".comparison")[0]
      == "They flew {in_km(length)}, {difference} than you, "
        + "and kept {kept} of your {yours.size - 2} stops."
    expect read_all(tab, ".roll span")[0] == "{journey.trips.size} set out"
    expect_line(tab, ".route-flown", journey.course, land)
    expect tab.count(css(".route-worn")) == i - 1
    expect tab.count(css(".weave .current:nth-child({i + 1})")) == tab.count(css(".weave li"))
    all_said.add(difference)
  }

  expect all_said.contains("more") and all_said.contains("less")
}

test "every stop has a thread, from north to south, that marks the journeys which used it" {
  set_time_limit(120s)
  tab = open_tab("/")
  (save, game) = after_each_journey(map_number)[18]
  store_save(tab, save)
  tab.click("Atlas")
  (land, courses) = (game.land, game.journeys.map(journey => between_homes(journey.course)))
  var stops = land.ids().filter(id => courses.any(course => course.has(id)))
  stops.sort_with((a, b) => land.at(a).y < land.at(b).y)
  expect read_all(tab, ".weave span") == stops.map(stop => "{land.name(stop)}")
  for row, stop in stops {
    thread = ".weave li:nth-child({row + 1})"
    visits = courses.count(course => course.has(stop)).with_noun("journey", "journeys")
    expect tab.attribute(css("{thread} div"), "aria-label") == "A stop on {visits}"
    for i, course in courses {
      expect (tab.count(css("{thread} .visited:nth-child({i + 1})")) == 1) == course.has(stop)
    }
  }
}
