import test_tabs { css, open_tab, wait }
import ./helpers { marker, open_after, open_game, read_all, stored_text }
import ./map_17 { gallows_slough, hollow_fen, led_game, sorrel_flats }
import ./rules/game { Game }

with test_tabs

test "the map names every place, and draws each marsh as wet as it is" {
  tab = open_tab("/")
  land = Game(17).land
  expect tab.texts(css(".place text")) == land.places.map(place => place.name)
  expect tab.count(css(".place .food-rich")) == land.marshes().count(id => land.food(id) == :rich)
  expect tab.count(css(".place .food-dry")) == land.marshes().count(id => land.food(id) == :dry)
}

test "a click on a place that's out of reach says why, and the guide opens and closes" {
  set_time_limit(120s)
  tab = open_tab("/")
  tab.click(marker(sorrel_flats))
  expect tab.is_visible("The ultralight can't climb over the mountains.")
  tab.click("Guide")
  expect tab.texts(css("dialog li small")) == ["0 km", "110 km", "220 km", "380 km"]
  expect tab.has_text(css("dialog"), "A wild chick flies 360 km on a full stomach.")
  expect tab.has_text(
    css("dialog"),
    "Each is foretold in spring, and reaches 200 km from its center.",
  )
  expect tab.has_text(css("dialog"), "You can call them back. Once a season")
  expect tab.has_text(css("dialog"), "They leave and rejoin their plan only at those places")
  tab.click("Back to the cranes")
  expect tab.count(css("dialog")) == 0
}

test "a click on the map does nothing, and says nothing, unless the journal is open" {
  set_time_limit(120s)
  tab = open_game(led_game)
  saved = stored_text(tab)
  for section in ["Atlas", "Flock"] {
    tab.click(section)
    tab.click(marker(sorrel_flats))
    expect read_all(tab, ".toast") == [] and stored_text(tab) == saved
  }

  // There the first click restores it, and the second is refused.
  tab.click("Journal")
  for _ in 0..2 { tab.click(marker(sorrel_flats)) }
  expect tab.has_text(css(".toast"), "Sorrel Flats is as rich as a marsh can be.")
}

test "every section fits a phone" {
  set_time_limit(120s)
  tab = open_after(9, tend: true)
  tab.resize(360, 760)
  for section in ["Atlas", "Flock", "Journal"] {
    tab.click(section)
    expect not tab.overflows_horizontally(css("html"))
  }
}

// The map and the journey's bar are the two things that stay put while the journal scrolls.
test "in a window of any size, Tab never goes to a choice that's covered" {
  set_time_limit(120s)
  tab = open_after(7)
  (width, height) = each((1280, 800), (1000, 500), (390, 800))
  tab.resize(width, height)
  for list in ["Other marshes", "Call them back to an old stop"] { tab.press_in(list, "enter") }
  wait(1s)
  for (start, key) in [(css(".journal"), "tab"), (css(".launch .primary"), "shift+tab")] {
    tab.focus(start)
    for _ in 0..tab.count(css(".choice, summary")) {
      tab.press(key)
      focused = tab.bounding_box(css(".choice:focus, summary:focus"))
      expect not tab.bounding_boxes(css(".chart, .launch")).any(cover => cover.overlaps(focused))
    }
  }
}

test "moves that make no sense are passed over" {
  tab = open_game([:migrate, :fly_to(999), :restore(-4), :fly_to(hollow_fen)])
  expect tab.is_visible("Practice flight 2 of 5")
}

test "clicking at random breaks nothing, and stores nothing that a killed browser could lose" {
  set_time_limit(120s)
  tab = open_after(each(0, 5))
  tab.run_random_steps(30)
  expect tab.stored_keys(:local) == []
}

test "the circling birds never cover the name of their home" {
  set_time_limit(120s)
  tab = open_after(each(0, 1))
  for (width, height) in [(1280, 800), (390, 800)] {
    tab.resize(width, height)
    for _ in 0..3 {
      (birds, names) = (
        tab.bounding_boxes(css(".sky .bird")),
        tab.bounding_boxes(css(".place.home text, .large-name.home")),
      )
      expect birds.size == 8 and names.size == 2
      expect not birds.any(bird => names.any(name => name.overlaps(bird)))
      wait(1s)
    }
  }
}

test "on a phone, the key and the names on their route can be read, and none covers another" {
  set_time_limit(120s)
  tab = open_after(1)
  tab.resize(360, 760)
  expect tab.texts(css(".large-name")).size == 12 + 2
  expect tab.texts(css(".large-name")).has("Gallows Slough")
    and not tab.texts(css(".large-name")).has("Fox Bog")
  names = tab.bounding_boxes(css(".large-name"))
  expect (names + tab.bounding_boxes(css(".legend li"))).all(box => box.height >= 12.0)
  expect names.all(name => names.count(other => other.overlaps(name)) == 1)

  // The small names come back once they're large enough.
  expect not tab.is_visible(css("#place-{gallows_slough} text"))
  tab.click("Zoom in")
  wait(1s)
  expect tab.is_visible(css("#place-{gallows_slough} text")) and tab.texts(css(".large-name")) == []
}
