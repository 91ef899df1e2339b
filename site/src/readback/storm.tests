import test_tabs { css, open_tab, wait }
import ../helpers { open_after, read_all, store_save }
import ../rules/land { Land, PlaceId }
import ../rules/players { calling_moves }
import ../saves { MapNumber }
import ./plain { after_each_journey, in_words, replay }

with test_tabs

// The homes are 72 and 915 km south on every map.
const midway = 493.5

fn center_for(northward: [PlaceId], land: Land) -> Text {
  var i = 1
  while land.at(northward[i]).y > midway { i += 1 }
  (south, north) = (land.at(northward[i - 1]), land.at(northward[i]))
  x = north.x + (south.x - north.x) * (midway - north.y) / (south.y - north.y)
  "translate({x.to_fixed(1)},493.5)"
}

test "the map shows a storm from the spring of years 5, 7 and 9 until their autumn journeys end" {
  set_time_limit(120s)
  tab = open_tab("/")
  var center = "", shown = List<Int>()
  for (save, game) in after_each_journey(15) {
    store_save(tab, save)
    if tab.count(css(".chart .storm")) == 0 { continue }
    :wild(plan) = game.stage else panic("there's a storm after the end")
    if game.date.season == :spring { center = center_for(plan.path, game.land) }
    expect tab.attribute(css(".chart .storm"), "transform") == center
    expect tab.attribute(css(".chart .cloud"), "r") == "200"
    shown.push(game.date.year)
  }

  expect shown == [5, 5, 7, 7, 9, 9]
}

test "a restoration, Undo, a reload and the flight all leave the storm where it is" {
  set_time_limit(120s)
  tab = open_after(7, tend: true)
  center = tab.attribute(css(".chart .storm"), "transform")
  for step in ["Restore Fox Bog", "Undo", "Flock", "Journal", "Watch them fly north", "Skip"] {
    tab.click(step)
    wait(1s)
    expect tab.attribute(css(".chart .storm"), "transform") == center
  }

  tab.reload()
  expect tab.attribute(css(".chart .storm"), "transform") == center
}

test "the atlas shows each storm with the journey that it blew on, and with no other" {
  set_time_limit(120s)
  tab = open_tab("/")

  // It's the spring of year 9, so the last storm has been foretold.
  (save, game) = after_each_journey(15)[14]
  store_save(tab, save)
  tab.click("Atlas")
  for i, journey in game.journeys {
    tab.click(journey.date.title())
    plate = ".plate:nth-child({i + 1})"
    is_stormy = journey.date.title() is "Autumn, year 5" | "Autumn, year 7"
    expect tab.count(css(".chart .storm, {plate} .storm")) == if is_stormy { 2 } else { 0 }
    if not is_stormy { continue }
    center = center_for(game.journeys[i - 1].plan?.path else [], game.land)
    expect tab.attribute(css(".chart .storm"), "transform") == center
    expect tab.attribute(css("{plate} .storm"), "transform") == center
  }
}

test "autumn's journal and offers agree with the journey that's then flown" {
  set_time_limit(120s)
  tab = open_tab("/")
  var all_said = ""
  for seed in [18, 25, 42] {
    for (save, game) in after_each_journey(MapNumber(seed)) {
      center = game.storm?.center else continue
      store_save(tab, save)
      said = read_all(tab, ".omen").join("")
      if game.date.season == :spring {
        expect said.starts_with("A storm will come in autumn")
        expect tab.count(css(".storm-warning")) == 0
        continue
      }

      (land, flown) = (game.land, game.after([:migrate]).journeys[game.journeys.size])
      (course, usual) = (flown.course, flown.plan?.usual() else [])
      var spans = List<Text>()
      for i in 1..course.size {
        if land.leg(course[i - 1], course[i]).distance_to(center) > 200.0 { continue }
        spans.push("from {land.name(course[i - 1])} to {land.name(course[i])}")
      }

      warnings = read_all(tab, ".storm-warning")
      expect warnings.size == min(spans.size, 1)
      expect warnings.all(warning => warning.contains("through the storm {in_words(spans)}."))
      for place in (flown.plan?.path else []).filter(stop => not usual.has(stop)) {
        knowers = game.flock.filter(bird => bird.memory.has(place))
        elder = knowers.sorted_by(bird => -bird.experience)[0]
        expect said.contains(land.name(place)) and said.contains("which {elder.name()} remembers")
      }

      // Nothing that's said before "skip" names a place that they won't land at.
      promised = said.cut_text("skip").0
      expect land.ids().all(id => course.has(id) or not promised.contains(land.name(id)))
      poor = land.marshes().filter(id => land.food(id) != :rich)
      tab.click("Other marshes")
      expect poor.filter(id => read_all(tab, "#effect-{id}") == ["in the storm"])
        == poor.filter(id => land.at(id).distance_to(center) <= 200.0)
      tab.click("Other marshes")
      all_said.add(said + warnings.join(""))
    }
  }

  expect ["round it by", "straight from", "no way round"].all(words => all_said.contains(words))
}

test "whenever they know no way round, the journal names where one would leave and rejoin their plan" {
  set_time_limit(120s)
  tab = open_tab("/")
  var in_spring = 0, unlike_the_leg_flown = 0
  for seed in [1, 2, 3, 4, 5, 6, 7, 8, 12, 22] {
    for (save, game) in replay(MapNumber(seed), calling_moves(seed)) {
      (some(storm), :wild(plan)) = (game.storm, game.stage) else continue
      store_save(tab, save)
      said = read_all(tab, ".omen, .storm-warning").join(" ")
      (_, some(rest)) = said.cut_text("no way round") else continue

      (land, is_spring) = (game.land, game.date.season == :spring)
      southward = if is_spring { plan.path.reversed() } else { plan.usual() }
      var ends = List<Text>()
      for i in 1..southward.size {
        if land.leg(southward[i - 1], southward[i]).distance_to(storm.center) > 200.0 { continue }
        ends.extend([land.name(southward[i - 1]), land.name(southward[i])])
      }

      gap = " from {ends[0]} to {ends[ends.size - 1]}"
      expect rest.starts_with(if is_spring { "{gap}." } else { "{gap}, and will fly through" })
      if is_spring {
        in_spring += 1
      } else if not rest.contains("through the storm{gap}.") {
        unlike_the_leg_flown += 1
      }
    }
  }

  expect in_spring > 0 and unlike_the_leg_flown > 0
}
