import test_tabs { css, open_tab }
import ../helpers { read_all, store_save }
import ../rules/game { Game }
import ../rules/land { PlaceId }
import ../rules/players { calling_moves }
import ../saves { MapNumber, Save }
import ./plain { between_homes, expect_line, in_km, is_known, length_of, replay }
import ./season { course_flown, hungry_km, senior }

// Each call of a game, with the save and the game as they were just before it.
fn before_each_call(seed: MapNumber) -> List<(Save, Game, PlaceId)> {
  moves = calling_moves(seed)
  replay(seed, moves).filter_map(((save, game)) => {
    some(:call(stop)) = moves.get(save.moves.size) else return none
    (save, game, stop)
  })
}

fn cut_stops(game: Game) -> List<PlaceId> {
  between_homes(game.journeys[0].course).filter(stop => not senior(game.flock).route.has(stop))
}

// This tries the stop in every position, and measures the whole way each time.
fn shortest_by(stop: PlaceId, game: Game) -> List<PlaceId> {
  back = senior(game.flock).route.reversed()
  var best = List<PlaceId>()
  for i in 1..back.size {
    way = back[..i] + [stop] + back[i..]
    if best.is_empty() or length_of(way, game.land) < length_of(best, game.land) { best = way }
  }

  best
}

test "on any map, every call that's open gives the shortest plan by its stop, and no route loops" {
  set_time_limit(120s)
  var were_some_forgotten = false
  for seed in 1..=30 {
    for (_, game, _) in before_each_call(MapNumber(seed)) {
      expect game.calls() == cut_stops(game).filter(stop => is_known(stop, game))
      if game.calls() != cut_stops(game) { were_some_forgotten = true }
      for stop in game.calls() {
        called = game.after([:call(stop)])
        :wild(plan) = called.stage else panic("there's no plan")
        expect plan.usual() == shortest_by(stop, game) and called.storm == game.storm
        expect Set.of(plan.path).size == plan.path.size
      }
    }
  }

  expect were_some_forgotten
}

test "the list, and the journal, map and offers after a call, agree with the journey that's flown"
    with test_tabs {
  set_time_limit(120s)
  tab = open_tab("/")
  var all_said = ""
  for (save, game, stop) in before_each_call(17) {
    store_save(tab, save)
    (land, name) = (game.land, game.land.name(stop))
    tab.click("Call them back to an old stop")
    expect read_all(tab, ".calls b")
      == cut_stops(game).filter(id => is_known(id, game)).map(id => "{land.name(id)}")
    tab.click("Call them back to {name}")

    called = game.after([:call(stop)])
    course = course_flown(called)
    expect_line(tab, ".route-expected", course, land)
    (intent, omen) = (read_all(tab, ".intent")[0], read_all(tab, ".omen").join(""))
    expect intent.starts_with("{senior(game.flock).name()} leads, and means to go back to {name}")
    expect (omen.cut_text("They'll skip").1 else "").contains(name) == not course.has(stop)
    if game.storm is some(storm) {
      expect tab.attribute(css(".chart .storm"), "transform")
        == "translate({storm.center.x.to_fixed(1)},493.5)"
    }

    hunger = hungry_km(course, called)
    warning = read_all(tab, ".hunger-warning").join("")
    expect if hunger == 0 { warning == "" } else { warning.contains("fly {in_km(hunger)} hungry") }

    // The first offer is the most useful one for the new plan.
    reliefs = land.marshes().filter(id => land.food(id) != :rich).map(marsh => {
      restored = called.after([:restore(marsh)])
      hunger - hungry_km(course_flown(restored), restored)
    })

    if not game.restorations.has(game.date) and reliefs.max() is some(most) and most > 0 {
      expect read_all(tab, ".effect")[0].starts_with("{in_km(most)} less hunger")
      all_said.add("less hunger")
    }

    all_said.add(intent + omen)
  }

  expect ["storm is in the way", "will come in autumn", "less hunger"].all(
    words => all_said.contains(words)
  )
}
