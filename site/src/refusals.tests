import ./helpers { summer }
import ./rules/players { moves_for }

test "each kind of mistake has its own explanation" {
  start = Game(17)
  expect refusal(35, start) == "Elk Flats is 216 km away, and the chicks' range is 140 km."
  expect refusal(17, start) == "The ultralight can't climb over the mountains."
  expect refusal(nest, start.after(summer + [:fly_to(2)])) == "You've already been to Cradle Marsh."

  restored = start.after(moves_for(17, journeys: 1) + [:restore(17)])
  expect refusal(17, restored) == "Sorrel Flats is as rich as a marsh can be."
  expect refusal(30, restored).starts_with("You've restored a marsh this season.")
  expect refusal(3, restored) == "Cinder Mill isn't a marsh that you can restore."
}
