import test_tabs { css }
import ../helpers { fly, open_after, open_game, read_all }
import ../map_17 { copper_pools, summer }

with test_tabs

test "a chick that went by van has no memory of that stop, and less experience" {
  set_time_limit(120s)
  tab = open_game(summer)
  fly(tab, ["Hollow Fen", "Crow Oak"])
  expect tab.has_text(css(".alert"), "Dash and Greta went by van")
  tab.click("Flock")

  // Ada has made five practice stops, and three on the journey if you count its start.
  expect read_all(tab, "tr:has(.badge) td") == ["Ada leader", "0", "8", "4"]
  expect read_all(tab, ".place text") == ["Cradle Marsh", "Hollow Fen", "Cinder Mill", "Crow Oak"]
  tab.click("Dash")
  expect read_all(tab, "tr:has([aria-pressed=true]) td") == ["Dash", "0", "7", "3"]
  expect read_all(tab, ".place text") == ["Cradle Marsh", "Hollow Fen", "Cinder Mill"]
}

test "a new chick knows only the nest, and two elders can remember one marsh differently" {
  set_time_limit(120s)
  tab = open_after(8, tend: true)
  tab.click("Flock")
  expect tab.count(css("#place-{copper_pools} .food-fair")) == 1
  tab.click("Otis")
  expect tab.count(css("#place-{copper_pools} .food-rich")) == 1
  expect tab.has_text(css(".profile"), "in year 4, in generation 2.")
  tab.click("Sol")
  expect read_all(tab, ".place text") == ["Cradle Marsh"]
}

test "a profile counts the places that have changed since the bird saw them" {
  set_time_limit(120s)
  tab = open_after(1)
  tab.click("Restore Sorrel Flats")
  tab.click("Flock")

  // Ada knows twelve stops, two homes and Cinder Mill. The winter changed three, and you a fourth.
  expect tab.has_text(css(".profile"), "the 15 places that Ada has seen")
  expect tab.has_text(css(".profile"), "Of those, 4 have changed since.")
}

test "the three columns of figures stand together, however wide the table is" {
  set_time_limit(120s)
  tab = open_after(1)
  tab.click("Flock")
  for (width, height) in [(1600, 800), (360, 760)] {
    tab.resize(width, height)
    widths = tab.bounding_boxes(css(".roster th")).map(box => box.width)
    expect widths.size == 4 and widths[1..].all(it => it < 100.0)
    expect not tab.overflows_horizontally(css(".roster"))
  }
}
