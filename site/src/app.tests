import test_tabs { css, open_tab }
import ./rules/game { Game }

with test_tabs

test "the map names every place, and draws each marsh as wet as it is" {
  tab = open_tab("/")
  land = Game(17).land
  expect tab.texts(css(".place text")) == land.places.map(place => place.name)
  expect tab.count(css(".place .food-rich")) == land.marshes().count(id => land.food(id) == :rich)
  expect tab.count(css(".place .food-dry")) == land.marshes().count(id => land.food(id) == :dry)
}
