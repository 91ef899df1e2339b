// A small country whose distances are easy to work out by hand.
//
//              nest (0, 0)
//                      pond (90, 120), rich
//   ridge ====              mill (180, 240)
//              pan (0, 300), dry
//                           fen (180, 360), rich
//   lake ~~~~~         oak (90, 480)
//              coast (0, 600)
import ./crane { Band, Crane, hatch }
import ./geometry { Line, Point }
import ./land { Food, Kind, Land, Place, PlaceId, coast, nest }

pub const pond: PlaceId = 2
pub const mill: PlaceId = 3
pub const fen: PlaceId = 4
pub const oak: PlaceId = 5
pub const pan: PlaceId = 6

pub const long_way: List<PlaceId> = [nest, pond, mill, fen, oak, coast]

fn place(name: Str, x: F64, y: F64, kind: Kind, food: Food) -> Place {
  Place { name, at: Point { x, y }, kind, food }
}

fn barrier(y: F64) -> Line {
  Line { from: Point { x: -100.0, y }, to: Point { x: 80.0, y } }
}

pub fn small_land() -> Land {
  Land {
    places: [
      place("Nest", 0.0, 0.0, :home, :rich),
      place("Coast", 0.0, 600.0, :home, :rich),
      place("Pond", 90.0, 120.0, :marsh, :rich),
      place("Mill", 180.0, 240.0, :landmark(:windmill), :dry),
      place("Fen", 180.0, 360.0, :marsh, :rich),
      place("Oak", 90.0, 480.0, :landmark(:oak), :dry),
      place("Pan", 0.0, 300.0, :marsh, :dry),
    ],
    ridge: barrier(200.0),
    lake: barrier(400.0),
  }
}

// A bird that has flown this route, and found the land as it's given.
pub fn veteran(id: Size, route: [PlaceId], land: Land) -> Crane {
  var bird = hatch(Band { id, hatch_year: 1, lifespan: 9 })
  for stop in route { bird.visit(stop, land.food(stop)) }
  bird
}
