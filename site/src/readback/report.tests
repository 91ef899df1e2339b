import test_tabs { BrowserTab, css, open_tab }
import ../helpers { read_all, store_save }
import ../rules/crane { Crane }
import ../rules/game { Game }
import ../rules/hopes { Hope }
import ../rules/journey { Journey }
import ../rules/land { Land }
import ../rules/trip { Fate }
import ../saves { Save }
import ./plain { after_each_journey, between_homes, by_name, in_km, in_words, is_known, length_of }

with test_tabs

fn roll_call(journey: Journey) -> List<Text> {
  arrived = journey.trips.count(trip => trip.fate == :arrived)
  stayed = journey.trips.count(trip => trip.fate == :settled or trip.fate == :stranded)
  died = journey.trips.size - arrived - stayed
  var parts: List<Text> = ["{journey.trips.size} set out", "{arrived} arrived"]
  if stayed > 0 { parts.push("{stayed} stayed behind") }
  if died > 0 { parts.push("{died} died") }
  parts
}

const endings: List<(Fate, Text)> = [
  (:settled, "gave up the journey, and stayed at"),
  (:exhausted, "died of hunger after leaving"),
  (:downed, "died in the storm after leaving"),
  (:caught, "fell to a bobcat on dry ground at"),
]

fn losses(journey: Journey, land: Land) -> List<Text> {
  var lines = List<Text>()
  for (fate, words) in endings + [(:stranded, "stayed behind at"), (:lost, "died at")] {
    for place in land.ids() {
      lost = journey.trips.filter(trip => trip.fate == fate and trip.crane.route.last() == place)
      if lost.is_empty() { continue }
      cause = if fate == :lost { ", lost" } else { "" }
      lines.push("{by_name(lost.map(trip => trip.departed))} {words} {land.name(place)}{cause}.")
    }
  }

  lines
}

// This goes by who joined the flock and who left it, and not by the game's news.
fn family_news(journey: Journey, game: Game) -> List<Text> {
  hatched = game.flock.filter(crane => journey.trips.all(trip => trip.crane.band != crane.band))
  died = journey.arrivals().filter(crane => game.flock.all(other => other.band != crane.band))
  had_founders = journey.trips.any(trip => trip.crane.band.id < 8)
  var lines = List<Text>()
  if not hatched.is_empty() { lines.push("{by_name(hatched)} hatched this summer.") }
  if not died.is_empty() {
    lines.push("{by_name(died)} died of old age over the winter.")
  }

  if had_founders and game.flock.first() is some(eldest) and eldest.band.id >= 8 {
    lines.push("No bird in the flock remembers you now.")
  }

  lines
}

// A stop was left out if the flock set off for one that came later in the plan, and never for it.
fn gaps_in_memory(journey: Journey, land: Land) -> List<Text> {
  var lines = List<Text>()
  path = journey.plan?.path else return lines
  lost = journey.trips.filter(trip => trip.fate != :arrived).map(trip => trip.departed)
  for i, stop in path {
    if journey.way.has(stop) or not path[i..].any(later => journey.way.has(later)) { continue }
    knowers = by_name(lost.filter(bird => bird.memory.has(stop)))
    lines.push("They left out {land.name(stop)}, which only {knowers} knew.")
  }

  if journey.trips.any(trip => trip.fate == :stranded or trip.fate == :lost) {
    lines.push("No bird that was left knew the way.")
  }

  lines
}

fn riders_or_strays(journey: Journey, land: Land) -> List<Text> {
  var riders = List<Crane>(), strays = List<Text>()
  for trip in journey.trips {
    bird = trip.crane
    var refuges = List<Text>()
    for night, stop in bird.route {
      if stop != journey.way[night] { refuges.push(land.name(stop)) }
    }

    preposition = if refuges.is_empty() { "" } else { "to " }
    if trip.short_of is some(stop) and stop != journey.way[bird.route.size] {
      refuges.push("toward {land.name(stop)}")
    }

    if refuges.is_empty() { continue }
    if journey.plan is none {
      riders.push(bird)
    } else {
      strays.push("{bird.name()} {preposition}{refuges.join(" then ")}")
    }
  }

  if not riders.is_empty() {
    return ["{by_name(riders)} rode part of the way in the van."]
  }

  if strays.is_empty() { [] } else { ["Strayed on the way: {in_words(strays)}."] }
}

fn other_news(journey: Journey, earlier: Game, game: Game) -> List<Text> {
  var lines = List<Text>()
  for hope in Hope.all {
    if hope.met_on(game.journeys, game.land) != hope.met_on(earlier.journeys, game.land) {
      lines.push("★ {hope.title}.")
    }
  }

  changes = game.land.ids()
    .filter(id => journey.way.has(id) and game.land.food(id) != earlier.land.food(id))
    .map(id => "{game.land.name(id)} is now {game.land.food(id).name}")
  if not changes.is_empty() { lines.push("{in_words(changes)}.") }
  lines
}

// Checks the report of the latest journey, and returns what it says.
fn expect_report(tab: BrowserTab, save: Save, game: Game) -> Text {
  store_save(tab, save)
  earlier = Game(save.seed).after(save.moves[..save.moves.size - 1])
  journey = game.journeys[earlier.journeys.size]
  expect read_all(tab, ".roll span") == roll_call(journey)
  expect read_all(tab, ".report li.danger").sorted() == losses(journey, game.land).sorted()
  expect read_all(tab, ".report li:not(.danger)")
    == gaps_in_memory(journey, game.land)
      + riders_or_strays(journey, game.land)
      + family_news(journey, game)
      + other_news(journey, earlier, game)
  read_all(tab, ".report li").join(" ")
}

test "every report accounts for each bird that set out, and for all that has changed since" {
  set_time_limit(120s)
  tab = open_tab("/")
  var all_said = ""
  for (save, game) in after_each_journey(each(42, 59)) {
    all_said.add(expect_report(tab, save, game))
  }

  topics = ["the van", "Strayed", "hatched", "old age", "remembers you", "★", "is now"]
  expect topics.all(topic => all_said.contains(topic))
  expect endings.all(((_, words)) => all_said.contains(words))
}

test "so does every report of a flock that forgets a stop, and later the way" {
  set_time_limit(120s)
  tab = open_tab("/")
  var all_said = ""
  for (save, game) in after_each_journey(52) { all_said.add(expect_report(tab, save, game)) }
  expect all_said.contains("They left out") and all_said.contains("knew the way")
}

test "the year, the flock's picture and the map keep up with each journey" {
  set_time_limit(120s)
  tab = open_tab("/")
  for (save, game) in after_each_journey(36) {
    store_save(tab, save)
    year = min((game.journeys.size + 3) / 2, 10)
    cranes = game.flock.size.with_noun("crane", "cranes")
    expect read_all(tab, ".standing") == ["Year {year} of 10 · {cranes}"]
    expect tab.attribute(css(".roost"), "aria-label") == "{cranes} standing in a marsh"
    expect tab.count(css(".roost .figure")) == game.flock.size
    expect game.flock.all(crane => tab.count(css(".figure[data-tip='{crane.name()}']")) == 1)
    expect tab.count(css(".roost .chick"))
      == game.flock.count(crane => crane.band.hatch_year == year)

    // After an odd number of journeys they're at Winter Bay, which is place 1.
    home = game.journeys.size % 2
    expect tab.count(css(".roost.bay")) == home
    expect tab.attribute(css(".sky > g"), "transform")
      == tab.attribute(css("#place-{home}"), "transform")

    for id in game.land.marshes() {
      food = game.land.food(id).name
      caveat = if is_known(id, game) { "" } else { ", unknown to the flock" }
      expect tab.attribute(css("#place-{id}:has(.food-{food})"), "data-tip")
        == "{game.land.name(id)}: {food} marsh{caveat}"
    }
  }
}

test "the ending counts the eight that arrived, and not the eleven that set out" {
  set_time_limit(120s)
  tab = open_tab("/")
  (save, game) = after_each_journey(58)[18]
  store_save(tab, save)
  expect read_all(tab, ".roll span")[..2] == ["11 set out", "8 arrived"]

  (yours, theirs) = (game.journeys[0].course, game.journeys[18].course)
  forgotten = yours.count(stop => not is_known(stop, game)).with_noun("has", "have")
  expect read_all(tab, ".epilogue")[0]
    == "You led eight orphans {in_km(length_of(yours, game.land))}. "
      + "This autumn 8 cranes that never heard your engine "
      + "made the crossing in {in_km(length_of(theirs, game.land))}. "
      + "Of your {between_homes(yours).size} stops, {forgotten} passed out of living memory."
}
