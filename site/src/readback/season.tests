import test_tabs { css, open_tab }
import ../helpers { read_all, store_save }
import ../rules/crane { Crane }
import ../rules/game { Game }
import ../rules/land { PlaceId }
import ../rules/plan { Plan }
import ../saves { MapNumber }
import ./plain { after_each_journey, expect_line, in_km, in_words, is_known }

with test_tabs

// The page's forecast is checked against the journey that's then flown.
pub fn course_flown(game: Game) -> List<PlaceId> {
  game.after([:migrate]).journeys[game.journeys.size].course
}

// Each stop that the greenest bird reaches hungry, and how far it has flown like that.
fn hungry_legs(course: [PlaceId], game: Game) -> List<(PlaceId, Int)> {
  full = min(360 + 8 * game.flock.map(crane => crane.experience).sorted()[0], 520)
  var left = full, found = List<(PlaceId, Int)>()
  for i in 1..course.size {
    left -= game.land.km(course[i - 1], course[i])
    if left < 0 { found.push((course[i], -left)) }
    left = min(max(left, 0) + game.land.food(course[i]).km, full)
  }

  found
}

pub fn hungry_km(course: [PlaceId], game: Game) -> Int {
  hungry_legs(course, game).sum(leg => leg.1)
}

pub fn senior(birds: [Crane]) -> Crane {
  birds.sorted_by(crane => (-crane.experience, crane.band.id))[0]
}

// This compares the plan's path with the leader's route, and doesn't look at the plan's change.
// What's lost or gained only because of a storm is told elsewhere.
fn intent(plan: Plan, course: [PlaceId], game: Game) -> Text {
  (elder, land, path, usual) = (senior(game.flock), game.land, plan.path, plan.usual())
  dropped = elder.route.first_where(stop => not path.has(stop) and not usual.has(stop))
  aim = match (dropped, path.first_where(stop => usual.has(stop) and not elder.route.has(stop))) {
    (none, none) if path != usual => "retrace its last journey where the storm allows"
    (none, none) => "retrace its last journey"
    (some(stop), none) => "cut the corner at {land.name(stop)}"
    (none, some(other)) => "add a stop at {land.name(other)}"
    (some(stop), some(other)) => "try {land.name(other)} in place of {land.name(stop)}"
  }

  var missed = List<Text>(), refuges = List<Text>()
  last = game.journeys[game.journeys.size - 1].way
  for id in last {
    if not elder.route.has(id) { missed.push(land.name(id)) }
  }

  for id in elder.route {
    if not last.has(id) { refuges.push(land.name(id)) }
  }

  last_time = match (missed.size, refuges.size) {
    (0, 0) => ""
    (_, 0) => " Last time, it missed {in_words(missed)}."
    else => " Last time, it missed {in_words(missed)}, and strayed to {in_words(refuges)}."
  }

  spotted = course.filter(stop => not path.has(stop))
  "{elder.name()} leads, and means to {aim}.{last_time}"
    + spotted.map(stop => " They'll spot {land.name(stop)} from the air, and drop in.").join("")
}

test "each season's page names the leader, its change of route, and the hunger ahead" {
  set_time_limit(120s)
  tab = open_tab("/")
  var all_said = "", most_hungry_legs = 0
  for (save, game) in after_each_journey(each(35, 36)) {
    :wild(plan) = game.stage else break
    store_save(tab, save)
    (land, course) = (game.land, course_flown(game))
    expect read_all(tab, ".intent") == [intent(plan, course, game)]
    expect_line(tab, ".route-expected", course, land)
    expect_line(tab, ".sight", plan.path, land)
    expect tab.attribute(css(".sight"), "stroke-width") == "240"

    legs = hungry_legs(course, game)
    warning = "The weakest will fly {in_km(hungry_km(course, game))} hungry, on the way to "
      + "{in_words(legs.map(leg => "{land.name(leg.0)}"))}. Some may not make it."
    expect read_all(tab, ".hunger-warning").join("") == if legs.is_empty() { "" } else { warning }
    expect tab.count(css(".hunger")) == legs.size

    all_said.add(read_all(tab, ".intent")[0])
    most_hungry_legs = max(most_hungry_legs, legs.size)
  }

  expect ["retrace", "cut the", "add a", "in place of", "spot"].all(word => all_said.contains(word))
  expect most_hungry_legs > 1
}

test "the journal names every stop that the next journey will lose or gain" {
  set_time_limit(120s)
  tab = open_tab("/")
  var were_some_missed = false, were_some_refuges = false
  for seed in [4, 8] {
    for (save, game) in after_each_journey(MapNumber(seed)) {
      if game.stage is :over { break }
      store_save(tab, save)
      (last, next) = (game.journeys[game.journeys.size - 1].way, course_flown(game))
      said = read_all(tab, ".intent, .omen").join(" ")
      for stop in game.land.ids().filter(id => last.has(id) != next.has(id)) {
        expect said.contains(game.land.name(stop))
      }

      route = senior(game.flock).route
      if last.any(stop => not route.has(stop)) { were_some_missed = true }
      if route.any(stop => not last.has(stop)) { were_some_refuges = true }
    }
  }

  expect were_some_missed and were_some_refuges
}

test "each offer to restore a marsh says what restoring it really does" {
  set_time_limit(120s)
  tab = open_tab("/")
  var all_said = ""
  for (save, game) in after_each_journey(36) {
    :wild(plan) = game.stage else break
    store_save(tab, save)
    if tab.count(css("details[open]")) == 0 { tab.click("Other marshes") }
    hunger = hungry_km(course_flown(game), game)
    poor = game.land.marshes().filter(id => game.land.food(id) != :rich)
    var reliefs = Map<Text, Int>()
    for marsh in poor {
      restored = game.after([:restore(marsh)])
      course = course_flown(restored)
      relief = hunger - hungry_km(course, restored)
      is_in_storm =
        game.storm is some(storm) and storm.center.distance_to(game.land.at(marsh)) <= 200.0
      later = if is_in_storm and game.date.season == :spring {
        "; in the storm this autumn"
      } else {
        ""
      }

      effect = match relief {
        _ if is_in_storm and plan.storm() is not none => "in the storm"
        _ if relief > 0 => "{in_km(relief)} less hunger"
        _ if relief < 0 => "{in_km(-relief)} more hunger"
        _ if plan.path.has(marsh) => "on their route"
        _ if course.has(marsh) => "they'd spot it"
        _ if is_known(marsh, game) => "remembered"
        else => "unknown to them"
      }

      expect read_all(tab, "#effect-{marsh}") == [effect + later]
      expect read_all(tab, ".choice:has(#effect-{marsh}) small")
        == ["{game.land.food(marsh).name} marsh"]
      reliefs[game.land.name(marsh)] = relief
      all_said.add(effect + later)
    }

    // They're all offered, with the most relief first.
    expect read_all(tab, ".choice b").map(name => reliefs[name])
      == reliefs.values().sorted().reversed()
  }

  expect ["less", "more", "route", "spot", "remembered", "unknown", "this autumn"].all(
    word => all_said.contains(word)
  )
}

test "a quarrel is reported whenever memories conflict, and it's one of the sharpest" {
  set_time_limit(120s)
  tab = open_tab("/")
  for (save, game) in after_each_journey(36)[..18] {
    store_save(tab, save)
    var gaps = Map<Text, Int>()
    for junior in game.flock {
      for place, food in junior.memory {
        elder = senior(game.flock.filter(crane => crane.memory.has(place)))
        believed = elder.memory[place]
        if believed == food { continue }
        quarrel = "{junior.name()} remembers {game.land.name(place)} as {food.name}, "
          + "but the flock believes {elder.name()}, who found it {believed.name}."
        gaps[quarrel] = (believed.km - food.km).abs()
      }
    }

    expect read_all(tab, ".dispute").map(quarrel => gaps.get(quarrel) else 0).first()
      == gaps.values().max()
  }
}
