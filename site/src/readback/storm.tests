import test_tabs { css, open_tab, wait }
import ../helpers { open_after }
import ../rules/game { Game }
import ../rules/land { Land, PlaceId }
import ./plain { after_each_journey, show }

with test_tabs

// The homes are 72 and 915 km south on every map.
const midway = 493.5

fn center_for(northward: [PlaceId], land: Land) -> Text {
  var i = 1
  while land.at(northward[i]).y > midway { i += 1 }
  (south, north) = (land.at(northward[i - 1]), land.at(northward[i]))
  x = north.x + (south.x - north.x) * (midway - north.y) / (south.y - north.y)
  "translate({x.to_fixed(1)},493.5)"
}

test "the map shows a storm from the spring of years 5, 7 and 9 until their autumn journeys end" {
  set_time_limit(120s)
  tab = open_tab("/")
  var center = "", shown = List<Int>()
  for (save, game) in after_each_journey(15) {
    show(tab, save)
    if tab.count(css(".chart .storm")) == 0 { continue }
    :wild(plan) = game.stage else panic("there's a storm after the end")
    if game.date.season == :spring { center = center_for(plan.path, game.land) }
    expect tab.attribute(css(".chart .storm"), "transform") == center
    expect tab.attribute(css(".chart .cloud"), "r") == "200"
    shown.push(game.date.year)
  }

  expect shown == [5, 5, 7, 7, 9, 9]
}

test "a restoration, Undo, a reload and the flight all leave the storm where it is" {
  set_time_limit(120s)
  tab = open_after(7, tend: true)
  center = tab.attribute(css(".chart .storm"), "transform")
  for step in ["Restore Fox Bog", "Undo", "Flock", "Journal", "Watch them fly north", "Skip"] {
    tab.click(step)
    wait(1s)
    expect tab.attribute(css(".chart .storm"), "transform") == center
  }

  tab.reload()
  expect tab.attribute(css(".chart .storm"), "transform") == center
}
