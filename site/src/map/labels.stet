// On a phone, the names along the route are written large. This finds room for them.
import ../rules/geometry { Point }
import ../rules/land { Land, PlaceId, coast, nest, stopovers }

// Where the middle of each large name goes, and the small names that they replace or run into.
pub data Labels { large: Map<PlaceId, Point>, crowded_out: List<PlaceId> }

// These are the sizes in chart.css.
const large_font = 35.0
const small_font = 16.0

data Area { middle: Point, width: F64, height: F64 }

fn Area.overlap(self, other: Area) -> F64 {
  across = (@width + other.width) / 2.0 - (@middle.x - other.middle.x).abs()
  down = (@height + other.height) / 2.0 - (@middle.y - other.middle.y).abs()
  across.clamp(0.0, min(@width, other.width)) * down.clamp(0.0, min(@height, other.height))
}

// Beyond the map's sides, and under the zoom buttons.
const out_of_bounds: List<Area> = [
  Area { middle: Point { x: -500.0, y: 500.0 }, width: 1000.0, height: 1000.0 },
  Area { middle: Point { x: 1500.0, y: 500.0 }, width: 1000.0, height: 1000.0 },
  Area { middle: Point { x: 830.0, y: 935.0 }, width: 340.0, height: 130.0 },
]

// A letter is about half as wide as it's high, and a home's bold ones are wider.
fn name_at(id: PlaceId, shift: Point, font: F64, land: Land) -> Area {
  letter = font * if id == nest or id == coast { 0.56 } else { 0.47 }
  Area { middle: land.at(id) + shift, width: letter * F64(land.name(id).size), height: font * 1.15 }
}

// The spots round a place where its large name could go, with the best first.
fn spots(id: PlaceId, land: Land) -> List<Area> {
  half = name_at(id, Point {}, large_font, land).width / 2.0
  (beside, aslant) = (half + 30.0, half - 25.0)
  shifts = [
    (0.0, 36.0), (0.0, -45.0), (beside, -4.0), (-beside, -4.0),
    (aslant, 36.0), (-aslant, 36.0), (aslant, -45.0), (-aslant, -45.0),
  ]

  shifts.map(((x, y)) => name_at(id, Point { x, y }, large_font, land))
}

pub fn labels(route: [PlaceId], land: Land) -> Labels {
  var names = Map<PlaceId, Area>()
  names[nest] = name_at(nest, Point { y: -46.0 }, large_font, land)
  names[coast] = name_at(coast, Point { y: 48.0 }, large_font, land)
  symbols = land.ids().map(id => Area { middle: land.at(id), width: 46.0, height: 30.0 })
  wheels = [land.at(nest) + Point { y: 31.0 }, land.at(coast) - Point { y: 31.0 }].map(
    middle => Area { middle, width: 90.0, height: 90.0 }
  )
  in_use = route.map(id => symbols[id]) + wheels

  // The later rounds let a name make way for those that were placed after it.
  for _ in 0..3 {
    for id in stopovers(route) {
      _ = names.swap_remove(id)
      others = names.values()
      best = spots(id, land).min_by(
        spot => (
          covered(spot, others) + covered(spot, out_of_bounds),
          4 * covered(spot, in_use) + covered(spot, symbols),
        )
      )

      names[id] = best else panic("a name has no spots")
    }
  }

  large = names.values()
  Labels {
    large: Map.of(names.keys(), id => (id, names[id].middle)),
    crowded_out: land.ids().filter(
      id => names.has(id) or covered(name_at(id, Point { y: 29.0 }, small_font, land), large) > 0
    ),
  }
}

fn covered(area: Area, others: [Area]) -> Int {
  others.sum(other => area.overlap(other).ceil().to_int() else panic("a name is off the map"))
}
