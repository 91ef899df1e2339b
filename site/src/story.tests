import ./rules/players { calling_moves, careless_moves }

// All that the report says of the latest journey's birds, for tests that don't open the page.
pub fn latest_report(game: Game) -> List<Text> {
  (journey, land) = (game.journeys[game.journeys.size - 1], game.land)
  losses(journey, land) + forgotten(journey, land) + van_riders(journey) + strays(journey, land)
}

// What the report says after this bird's name among the strays, if it's there.
fn said_of(bird: Crane, journey: Journey, land: Land) -> Text? {
  line = try strays(journey, land).first()
  tales = line.replace("Strayed on the way: ", "").replace(" and ", ", ").replace(".", "")
  for stray in tales.split_text(", ") {
    if stray.strip_prefix("{bird.name()} t") is some(rest) { return "t{rest}" }
  }

  none
}

// Checks what's said of each bird, and returns how many were lost while straying.
fn expect_strays(journey: Journey, land: Land) -> Int {
  var lost_strays = 0
  for trip in journey.trips {
    (bird, said) = (trip.crane, said_of(trip.crane, journey, land) else "")
    (reached, unreached) = said.cut_text("toward ")
    for night, stop in bird.route {
      expect reached.contains(land.name(stop)) == (stop != journey.way[night])
    }

    if trip.fate is not :settled | :exhausted {
      expect unreached is none and said.is_empty() == journey.way.starts_with(bird.route)
      continue
    }

    // The leg that the report leaves a reader with is one that the bird hadn't the energy for.
    flocks_stop = journey.way[bird.route.size]
    marsh = land.marshes().first_where(id => unreached == land.name(id))
    expect trip.reserve < land.km(trip.last_stop(), marsh else flocks_stop)
    expect (marsh is none) == (unreached is none)
    refuge = marsh else continue
    expect not journey.course.has(refuge) and land.km(flocks_stop, refuge) <= 170
    expect bird.age(journey.date.year) <= 1 and journey.plan?.storm() is none
    expect not bird.route.has(refuge)
      and bird.memory.get(refuge) == trip.departed.memory.get(refuge)
    lost_strays += 1
  }

  lost_strays
}

test "the report names the strays and no others, and never leaves a bird's hunger unexplained" {
  set_time_limit(120s)
  var lost_strays = 0
  for seed in 1..=100 {
    for moves in [careless_moves(seed), calling_moves(seed)] {
      game = Game(seed).after(moves)
      for journey in game.journeys[1..] { lost_strays += expect_strays(journey, game.land) }
    }
  }

  expect lost_strays > 0
}
