// Works out the scenery. It's all for show, but the ridge and the lake follow the real barriers.
import random { Rng }
import ../rules/geometry { Line, Point }
import ../rules/land { Land }
import ./paths { curve }

pub data Peak { at: Point, size: F64 }

pub data Terrain {
  sea: Text,
  lake: Text,
  rivers: Text,
  peaks: List<Peak>,
  pines: List<Point>,
  groves: List<Point>,
  fields: List<Point>,
  grass: List<Point>,
}

pub fn terrain(land: Land, seed: Int) -> Terrain {
  var rng = random.new(seed)
  Terrain {
    sea: sea(edit rng),
    lake: lake(land.lake, edit rng),
    rivers: river(land.ridge.at(0.35), land.lake.at(0.8), edit rng)
      + river(land.lake.at(0.4), Point { x: land.lake.at(0.3).x, y: 990.0 }, edit rng),
    peaks: peaks(land.ridge, edit rng),
    pines: clumps(land, 20.0, 330.0, 34, 18, edit rng),
    groves: clumps(land, 660.0, 880.0, 20, 8, edit rng),
    fields: clumps(land, 400.0, 760.0, 22, 6, edit rng),
    grass: clumps(land, 300.0, 890.0, 150, 1, edit rng),
  }
}

fn sea(edit rng: Rng) -> Text {
  shore = List.filled_by(22, i => {
    x = F64(i) * 50.0 - 25.0
    Point { x, y: 925.0 + (x - 500.0).abs() * 0.05 + rng.float() * 26.0 }
  })

  "{curve(shore)} V1040 H-25 Z"
}

fn lake(line: Line, edit rng: Rng) -> Text {
  var shore = List<Point>()
  for i in 0..=12 {
    shore.push(line.at(F64(i) / 12.5) - Point { y: 12.0 + rng.float() * 20.0 })
  }

  shore.push(line.at(1.02))
  for i in reverse 0..=12 {
    shore.push(line.at(F64(i) / 12.5) + Point { y: 14.0 + rng.float() * 28.0 })
  }

  "{curve(shore)} Z"
}

fn river(from: Point, to: Point, edit rng: Rng) -> Text {
  bed = Line { from, to }
  bends = List.filled_by(9, i => bed.at(F64(i + 1) / 10.0) + scatter(13.0, edit rng))
  curve([from] + bends + [to])
}

// The peaks are sorted so that nearer ones are drawn over those behind.
fn peaks(ridge: Line, edit rng: Rng) -> List<Peak> {
  unsorted = List.filled_by(46, i => Peak {
    at: ridge.at(F64(i) / 46.0) + Point { y: 2.0 + rng.float() * 32.0 },
    size: 0.65 + rng.float() * 0.55,
  })

  unsorted.sorted_by(peak => peak.at.y.to_int_clamped(0, 1000))
}

// Clumps of points in a band of the map, which keep clear of the places and the barriers.
fn clumps(land: Land, top: F64, bottom: F64, count: Int, size: Int, edit rng: Rng) -> List<Point> {
  var points = List<Point>()
  for _ in 0..count {
    middle = Point { x: rng.float() * 1000.0, y: top + rng.float() * (bottom - top) }
    for _ in 0..size { points.push(middle + scatter(20.0, edit rng)) }
  }

  points.filter(point => is_clear(point, land))
}

fn scatter(spread: F64, edit rng: Rng) -> Point {
  Point { x: rng.normal(), y: rng.normal() } * spread
}

fn is_clear(point: Point, land: Land) -> Bool {
  point.y < 915.0
    and min(land.ridge.distance_to(point), land.lake.distance_to(point)) > 46.0
    and land.places.all(
      place => (point.x - place.at.x).abs() > 44.0 or (point.y - place.at.y - 14.0).abs() > 36.0
    )
}
