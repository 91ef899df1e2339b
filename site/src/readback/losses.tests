// When birds are lost, the course that they set and the way that they went can differ. These tests
// go by the birds' own routes.
import test_tabs { BrowserTab, css, open_tab }
import ../helpers { open_game, read_all, store_save }
import ../map/flight { flight_of }
import ../rules/game { Game }
import ../rules/land { PlaceId, coast, nest }
import ../rules/players { moves_for }
import ../saves { MapNumber, Save }
import ./plain { after_each_journey, expect_line, in_km, length_of, points_of }

with test_tabs

// Checks all that's shown of the latest journey, and returns the route that's drawn for it.
fn expect_true_record(tab: BrowserTab, save: Save, game: Game) -> List<PlaceId> {
  store_save(tab, save)
  (land, journey) = (game.land, game.journeys[game.journeys.size - 1])
  routes = journey.trips.map(trip => trip.crane.route)
  drawn = tab.attribute(css(".route-flown"), "points")
  expect routes.any(route => drawn == points_of(route, land))
  route = routes.first_where(it => drawn == points_of(it, land)) else panic("nobody flew it")
  expect routes.all(other => other.size <= route.size)
  expect route == journey.course or not routes.has(journey.course)

  (stops, km) = (route.filter(id => id != nest and id != coast), in_km(length_of(route, land)))
  expect_line(tab, ".plate:last-child .flown", route, land)
  expect read_all(tab, ".plate:last-child .length") == [km]
  expect tab.count(css(".plate:last-child circle:not(.storm)")) == stops.size
  expect read_all(tab, ".weave li:has(.current.visited) span").sorted()
    == stops.map(stop => "{land.name(stop)}").sorted()

  said = read_all(tab, ".comparison")[0]
  if journey.trips.any(trip => trip.fate == :arrived) {
    kept = stops.count(stop => game.journeys[0].course.has(stop))
    expect said.starts_with("They flew {km},") and said.contains("kept {kept} of")
  } else if stops.is_empty() {
    expect said == "None of them finished the first leg."
  } else {
    furthest = land.name(stops[stops.size - 1])
    expect said == "None of them arrived. The furthest that any got was {furthest}, after {km}."
  }

  // The trail that's drawn in flight goes the same way.
  earlier = Game(save.seed).after(save.moves[..save.moves.size - 1])
  expect (flight_of(:migrate, earlier, game)?.course else route[..1].list()) == route
  route
}

test "whenever a leader is lost, the atlas shows a way that a bird really went" {
  set_time_limit(120s)
  tab = open_tab("/")
  tab.click("Atlas")
  var cut_short = 0, strayed = 0
  for seed in [1, 6, 8, 18, 27, 30] {
    for (save, game) in after_each_journey(MapNumber(seed)) {
      journey = game.journeys[game.journeys.size - 1]
      leader = journey.plan?.leader else continue
      if journey.arrivals().any(crane => crane.band.id == leader) { continue }
      route = expect_true_record(tab, save, game)
      if route.size < journey.course.size { cut_short += 1 }
      if route.any(stop => not journey.course.has(stop)) { strayed += 1 }
    }
  }

  expect cut_short > 0 and strayed > 0
}

test "a flock that's lost on its first leg has flown nowhere" {
  save = Save(116, moves_for(116, tend: false))
  tab = open_tab("/")
  tab.click("Atlas")
  expect expect_true_record(tab, save, Game(116).after(save.moves)) == [coast]
}

// Only Effie has been to Willow Pools, and Widow's Bog was to be spotted on the way there.
test "a stop that was left out is reported, isn't drawn, and isn't one that the leader missed" {
  save = Save(509, moves_for(509, journeys: 3, tend: false))
  game = Game(509).after(save.moves)
  tab = open_game(save.moves[..save.moves.size - 1], seed: 509)
  expect tab.has_text(css(".intent"), "They'll spot Widow's Bog")
  store_save(tab, save)
  expect read_all(tab, ".roll span") == ["8 set out", "7 arrived", "1 died"]
  expect read_all(tab, ".report li") == [
    "Effie fell to a bobcat on dry ground at Drover's Mill.",
    "They left out Willow Pools, which only Effie knew.",
    "Bittern Fen is now fair.",
  ]

  expect read_all(tab, ".intent") == ["Ada leads, and means to add a stop at Hollow Bog."]
  expect tab.count(css("#place-13.unknown, #place-36.unknown")) == 2
  tab.click("Atlas")
  expect expect_true_record(tab, save, game) == [nest, 3, 26, 17, 28, 11, 10, 35, 20, 31, 24, coast]
}

test "a chick that's left alone goes no further, and earns no star" {
  (map, roll, last_stop, ending) = each(
    (1667, "3 set out, 0 arrived, 1 stayed behind, 2 died", 8, "Bea stayed behind at Amber Fen."),
    (2055, "3 set out, 0 arrived, 3 died", 10, "Quill died at Mink Mere, lost."),
  )

  save = Save(MapNumber(map), moves_for(map, tend: false))
  tab = open_game(save.moves, seed: save.seed)
  expect read_all(tab, ".roll span").join(", ") == roll
  expect read_all(tab, ".report li")[1..] == [ending, "No bird that was left knew the way."]
  expect read_all(tab, ".journal h2") == ["The sky is empty"]
  tab.click("Atlas")
  expect expect_true_record(tab, save, Game(map).after(save.moves)).last() == last_stop
}
