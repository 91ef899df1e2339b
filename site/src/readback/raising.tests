import test_tabs { BrowserTab, css, open_tab }
import ../helpers { read_all, store_save }
import ../rules/land { Land, PlaceId, coast }
import ./plain { after_each_move, by_name, expect_line }

with test_tabs

fn expect_gauge(tab: BrowserTab, label: Str, value: Int, most: Int) {
  bar = css("progress[aria-label='{label}']")
  expect tab.attribute(bar, "value") == "{value}" and tab.attribute(bar, "max") == "{most}"
}

fn offered(tab: BrowserTab, land: Land) -> List<PlaceId> {
  names = read_all(tab, ".choice b")
  land.ids().filter(id => names.has(land.name(id)))
}

test "the gauges add up the summer's flights" {
  tab = open_tab("/")
  for (save, game) in after_each_move(each(2, 5, 7)) {
    if game.stage is not :practice(_) { break }
    store_save(tab, save)
    outings = game.flock[0].route
    picnics = outings.count(place => game.land.food(place) != :dry)
    range = 140 + 5 * picnics + 15 * (outings.size - picnics)
    expect read_all(tab, ".journal h2") == ["Practice flight {outings.size + 1} of 5"]
    expect read_all(tab, ".gauge b") == ["{range} km", "{picnics} of 5"]
    expect read_all(tab, ".gauge small")[1] == "A chick will refuse {27 - 5 * picnics}% of legs."
    expect_gauge(tab, "Range", range, 215)
    expect_gauge(tab, "Trust", picnics, 5)
    expect tab.attribute(css(".reach"), "r") == "{range}"
  }
}

test "each leg of the led journey counts the hungry chicks, and names those that rode" {
  set_time_limit(120s)
  var were_some_hungry = false
  tab = open_tab("/")
  for (save, game) in after_each_move(each(5, 7)) {
    :leading(escort) = game.stage else continue
    store_save(tab, save)
    (land, trips, here) = (game.land, escort.trips, escort.course[escort.course.size - 1])
    energy = trips.map(trip => trip.reserve).sorted()[0]
    keeping_up = trips.count(trip => trip.crane.route.size == escort.course.size)
    expect read_all(tab, ".gauge b") == ["{energy} km", "{keeping_up} of 8"]
    expect_gauge(tab, "Energy", energy, 400)
    expect_gauge(tab, "Keeping up", keeping_up, 8)
    expect read_all(tab, ".journal h3") == ["Leg {escort.course.size}, from {land.name(here)}"]

    riders = trips.map(trip => trip.crane).filter(chick => not chick.route.has(here))
    expect read_all(tab, ".alert").join("")
      == if riders.is_empty() { "" } else { "{by_name(riders)} went by van, and missed this stop." }

    for place in offered(tab, land) {
      km = land.km(here, place)
      hungry = if place == coast { 0 } else { trips.count(trip => trip.reserve < km) }
      if 0 < hungry < 8 { were_some_hungry = true }
      warning = if hungry > 0 { "{hungry} too hungry for " } else { "" }
      expect read_all(tab, "#effect-{place}") == ["{warning}{km} km"]
        and km <= escort.training.range
    }

    expect_line(tab, ".route-yours", escort.course, land)
    expect tab.attribute(css(".reach"), "r") == "{escort.training.range}"
    expect tab.attribute(css(".reach"), "transform")
      == tab.attribute(css("#place-{here}"), "transform")
  }

  expect were_some_hungry
}
