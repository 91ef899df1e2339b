import ./crane { Band, hatch }
import ./journey { first_autumn }
import ./land { PlaceId }
import ./samples { fen, mill, oak, pan, pond, small_land }
import ./trip { Trip, set_out }

fn trip_of(is_founder: Bool, arrives: Bool) -> Trip {
  band = Band { id: 0, hatch_year: 1, lifespan: 9, parent: if is_founder { none } else { some(1) } }
  var made = set_out(hatch(band), small_land(), nest, coast)
  if arrives {
    made.land_at(coast, 600, small_land())
  } else {
    made.end_early(:exhausted, short_of: coast)
  }

  made
}

fn founder(arrives: Bool = true) -> Trip { trip_of(true, arrives) }
fn wild(arrives: Bool = true) -> Trip { trip_of(false, arrives) }

fn is_met(hope: Hope, trips: [Trip], stops: [PlaceId] = [], pan_x: F64 = 0.0) -> Bool {
  var land = small_land()
  land.places[pan].at.x = pan_x
  (yours, theirs) = ([nest, pond, mill, coast], [nest] + stops + [coast])
  led = Journey(first_autumn, none, yours, yours, [founder()])
  hope.is_met_by(Journey(first_autumn.next(), none, theirs, theirs, trips), led, land)
}

test "only birds that arrive count toward a hope" {
  expect is_met(:taught, [founder(), wild()])
  expect not is_met(:taught, [founder(), wild(arrives: false)])
  expect is_met(:thriving, List.filled(30, wild()))
  expect not is_met(:thriving, List.filled(29, wild()) + [wild(arrives: false)])
  expect not Hope.all.any(hope => is_met(hope, [wild(arrives: false)], stops: [pan]))
}

test "a flock knew you if a founder set out with it" {
  expect is_met(:outlived, [wild()])
  expect not is_met(:outlived, [founder(arrives: false), wild()])
}

test "half of their stops isn't most of them" {
  expect not is_met(:their_own, [wild()], stops: [pond, fen])
  expect is_met(:their_own, [wild()], stops: [pond, fen, oak])
}

test "660 km is within a tenth of 600, and 662 isn't" {
  expect is_met(:straight, [wild()], stops: [pan], pan_x: 138.0)
  expect not is_met(:straight, [wild()], stops: [pan], pan_x: 140.0)
}

test "the sixth hope needs every bird that set out in the autumn of year 9 to arrive" {
  var stays = set_out(wild().departed, small_land(), nest, coast)
  stays.land_at(pond, 150, small_land())
  stays.end_early(:settled, short_of: coast)
  (last_bird, met_on): (Trip, Date?) =
    each((wild(), Date { year: 9, season: :autumn }), (stays, none))

  // No bird is lost on any other journey.
  var journeys = List<Journey>(), date = first_autumn
  for _ in 0..19 {
    last = if date.title() == "Autumn, year 9" { last_bird } else { wild() }
    journeys.push(
      Journey(date, none, [nest, coast], [nest, coast], List.filled(30, wild()) + [last])
    )
    date = date.next()
  }

  expect Hope.weathered.met_on(journeys, small_land()) == met_on
}
