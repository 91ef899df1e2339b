// Turns points into the text of SVG attributes.
import ../rules/geometry { Point }
import ../rules/land { Land, PlaceId }

pub fn xy(point: Point) -> Text { "{point.x.to_fixed(1)},{point.y.to_fixed(1)}" }

pub fn moved_to(point: Point) -> Text { "translate({xy(point)})" }

pub fn through(path: [PlaceId], land: Land) -> Text { path.map(id => xy(land.at(id))).join(" ") }

// A curve from the first point to the last, which rounds the corners between them.
pub fn curve(points: [Point]) -> Text {
  [first, .., last] = points else return ""
  var text = "M{xy(first)}"
  for i in 1..points.size - 1 {
    text.add(" Q{xy(points[i])} {xy((points[i] + points[i + 1]) / 2.0)}")
  }

  "{text} L{xy(last)}"
}

// One path that repeats a small figure, in relative commands, at each point.
pub fn stamped(figure: Str, points: [Point]) -> Text {
  points.map(point => "M{xy(point)} {figure}").join(" ")
}

expect curve([Point {}, Point { x: 4.0 }, Point { x: 4.0, y: 2.0 }])
  == "M0.0,0.0 Q4.0,0.0 4.0,1.0 L4.0,2.0"
