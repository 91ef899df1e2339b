// A country for calls. T is a tower, M is a dry marsh, and the other marshes are rich.
//
//                      nest (500, 100)              M (900, 100)
//                       A (500, 250)
//        E (280, 350)
//                       B (500, 500)   T (700, 500)
//        F (280, 650)
//                       C (500, 750)
//                      coast (500, 900)
import ./crane { Crane }
import ./game { Game, staged }
import ./geometry { Point }
import ./journey { Date }
import ./land { Food, Kind, Land, Place, PlaceId, coast, nest }
import ./plan { Plan }
import ./samples { small_land, veteran }

pub const a: PlaceId = 2
pub const b: PlaceId = 3
pub const c: PlaceId = 4
pub const e: PlaceId = 5
pub const f: PlaceId = 6
pub const t: PlaceId = 7
pub const m: PlaceId = 8

pub const your_way: List<PlaceId> = [nest, a, e, f, t, c, coast]
pub const due_south: List<PlaceId> = [nest, a, b, c, coast]

const sites: List<(Text, Kind, Food, F64, F64)> = [
  ("Cradle Marsh", :home, :rich, 500.0, 100.0),
  ("Winter Bay", :home, :rich, 500.0, 900.0),
  ("A", :marsh, :rich, 500.0, 250.0),
  ("B", :marsh, :rich, 500.0, 500.0),
  ("C", :marsh, :rich, 500.0, 750.0),
  ("E", :marsh, :rich, 280.0, 350.0),
  ("F", :marsh, :rich, 280.0, 650.0),
  ("T", :landmark(:tower), :dry, 700.0, 500.0),
  ("M", :marsh, :dry, 900.0, 100.0),
]

pub fn call_land() -> Land {
  places = sites.map(((name, kind, food, x, y)) => Place { name, at: Point { x, y }, kind, food })
  Land { ..small_land(), places }
}

// Eight adults that have been everywhere but M. Ada leads.
pub fn adults() -> List<Crane> {
  List.filled_by(8, id => veteran(id, your_way + [b], call_land()))
}

pub fn plan_of(game: Game) -> Plan {
  :wild(plan) = game.stage else panic("there's no plan")
  plan
}

// Whether every bird flew all of the last plan, and the marshes are as they were.
pub fn was_uneventful(game: Game) -> Bool {
  latest = game.journeys[game.journeys.size - 1]
  latest.trips.all(trip => trip.fate == :arrived and latest.plan?.path == trip.crane.route)
    and game.land == call_land()
}

// The season after they fly this route on this date. The dice are thrown again and again, until
// that's uneventful, a summer brings chicks, and the game is as it's wanted.
pub fn season_after(
  date: Date,
  route: [PlaceId],
  birds: [Crane],
  is_wanted: fn(Game) -> Bool,
) -> Game {
  for seed in 0..5000 {
    game = staged(seed, date, route, birds, call_land(), led: your_way).after([:migrate])
    has_bred = date.season == :autumn or not game.news.hatched.is_empty()
    if was_uneventful(game) and has_bred and is_wanted(game) { return game }
  }

  panic("that never happened")
}

pub fn autumn(
  year: Int = 3,
  last_route: [PlaceId] = [coast, c, b, a, nest],
  birds: [Crane] = adults(),
) -> Game {
  season_after(Date { year, season: :spring }, last_route, birds, _ => true)
}

pub fn spring(year: Int, last_route: [PlaceId] = due_south) -> Game {
  season_after(Date { year: year - 1, season: :autumn }, last_route, adults(), _ => true)
}
