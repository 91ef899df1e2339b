import test_tabs { wait }
import ./helpers { marker, open_after, open_game, read_all }
import ./map_17 {
  cattail_mere, cinder_mill, copper_pools, elk_flats, fox_bog, hollow_fen, led_game, rush_bog,
  sorrel_flats, summer,
}

test "each kind of mistake has its own explanation" {
  start = Game(17)
  expect refusal(elk_flats, start) == "Elk Flats is 216 km away, and the chicks' range is 140 km."
  expect refusal(sorrel_flats, start) == "The ultralight can't climb over the mountains."
  expect refusal(nest, start.after(summer + [:fly_to(hollow_fen)]))
    == "You've already been to Cradle Marsh."

  restored = start.after(led_game + [:restore(sorrel_flats)])
  expect refusal(sorrel_flats, restored) == "Sorrel Flats is as rich as a marsh can be."
  expect refusal(fox_bog, restored).starts_with("You've restored a marsh this season.")
  expect refusal(cinder_mill, restored) == "Cinder Mill isn't a marsh that you can restore."
}

test "a click across the lake, or on a dead end, says why and flies nowhere" with test_tabs {
  set_time_limit(120s)
  at_copper_pools = led_game.find(:fly_to(copper_pools)) else panic("it's not on the way")
  tab = open_game(led_game[..at_copper_pools + 1])
  tab.click(marker(rush_bog))
  expect tab.is_visible("The ultralight can't risk crossing the lake.")
  tab.click(marker(cattail_mere))
  expect tab.is_visible("There's no way on to Winter Bay from Cattail Mere.")
  wait(3s)
  expect read_all(tab, ".journal h3") == ["Leg 9, from Copper Pools"]
}

test "so does a click on the nest before the first flight, or anywhere after the last"
    with test_tabs {
  set_time_limit(120s)
  (journeys, place, reason) = each(
    (0, nest, "You're already at Cradle Marsh."),
    (19, hollow_fen, "Your part in this story is over."),
  )

  tab = open_after(journeys, tend: true)
  tab.click(marker(place))
  expect tab.is_visible(reason)
}
