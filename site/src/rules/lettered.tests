// A country whose places are letters, and the flocks that tests fly over it. A, B and C are rich,
// E, F, G and H are fair, M and P are dry, and T is a tower. A storm is centered on B.
//
//                      nest (500, 100)
//                       A (500, 250)
//        E (280, 350)                  G (720, 350)
//   P (200, 500)   M    B (500, 500)   T (700, 500)
//        F (280, 650)                  H (720, 650)
//                       C (500, 750)
//                      coast (500, 900)
import ./crane { Crane }
import ./geometry { Point }
import ./land { Food, Kind, Land, Place, PlaceId, coast, nest }
import ./samples { small_land, veteran }
import ./storm { Storm }

pub const a: PlaceId = 2
pub const b: PlaceId = 3
pub const c: PlaceId = 4
pub const e: PlaceId = 5
pub const f: PlaceId = 6
pub const g: PlaceId = 7
pub const h: PlaceId = 8
pub const m: PlaceId = 9
pub const p: PlaceId = 10
pub const t: PlaceId = 11

pub const due_south: List<PlaceId> = [nest, a, b, c, coast]
pub const over_b = Storm { center: Point { x: 500.0, y: 500.0 } }

// The way that the player led them, for tests of calls.
pub const your_way: List<PlaceId> = [nest, a, e, f, t, c, coast]

const sites: List<(Text, Kind, Food, F64, F64)> = [
  ("Cradle Marsh", :home, :rich, 500.0, 100.0),
  ("Winter Bay", :home, :rich, 500.0, 900.0),
  ("A", :marsh, :rich, 500.0, 250.0),
  ("B", :marsh, :rich, 500.0, 500.0),
  ("C", :marsh, :rich, 500.0, 750.0),
  ("E", :marsh, :fair, 280.0, 350.0),
  ("F", :marsh, :fair, 280.0, 650.0),
  ("G", :marsh, :fair, 720.0, 350.0),
  ("H", :marsh, :fair, 720.0, 650.0),
  ("M", :marsh, :dry, 390.0, 500.0),
  ("P", :marsh, :dry, 200.0, 500.0),
  ("T", :landmark(:tower), :dry, 700.0, 500.0),
]

pub fn lettered_land() -> Land {
  places = sites.map(((name, kind, food, x, y)) => Place { name, at: Point { x, y }, kind, food })
  Land { ..small_land(), places }
}

// The same country with your stops at E and F restored, where the tests of calls play.
pub fn tended_land() -> Land {
  var land = lettered_land()
  for marsh in [e, f] { land.places[marsh].food = :rich }
  land
}

pub const ada = 0
pub const finn = 5

// Adults that have all just flown north by C, B and A. Only Finn had been to the `scouted` places,
// and Ada leads, having flown the route before.
pub fn flock_with_scout(scouted: [PlaceId], land: Land, count: Size = 8) -> List<Crane> {
  List.filled_by(count, id => {
    earlier = if id == ada { due_south } else if id == finn { scouted.list() } else { [] }
    var bird = veteran(id, earlier, land)
    bird.start_new_route()
    for stop in due_south.reversed() { bird.visit(stop, land.food(stop)) }
    bird
  })
}

// Eight adults that have all been to your stops, and to B. Ada leads, as the eldest.
pub fn flock_you_led() -> List<Crane> {
  List.filled_by(8, id => veteran(id, your_way + [b], tended_land()))
}
