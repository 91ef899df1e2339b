// Points and straight lines on the map. One unit is a kilometer, and y grows toward the south.
import math { pi }

pub data Point { x: F64 = 0.0, y: F64 = 0.0 }
pub Point is vector

pub fn Point.length(self) -> F64 { (@x * @x + @y * @y).sqrt() }
pub fn Point.degrees(self) -> F64 { @y.atan2(@x) * 180.0 / pi }
pub fn Point.distance_to(self, other: Point) -> F64 { (other - self).length() }

fn dot(a: Point, b: Point) -> F64 { a.x * b.x + a.y * b.y }

pub data Line { from: Point, to: Point }

// The point that lies this share of the way along the line.
pub fn Line.at(self, share: F64) -> Point { @from + (@to - @from) * share }

pub fn Line.distance_to(self, point: Point) -> F64 {
  along = @to - @from
  if along.length() == 0.0 { return point.distance_to(@from) }
  share = dot(point - @from, along) / dot(along, along)
  point.distance_to(@at(share.clamp(0.0, 1.0)))
}

// This is positive on one side of the line, and negative on the other.
fn Line.side_of(self, point: Point) -> F64 {
  (@to.x - @from.x) * (point.y - @from.y) - (@to.y - @from.y) * (point.x - @from.x)
}

// This and the next compare squares, since a root or a division could round a tie either way.
pub fn Point.is_within(self, km: F64, other: Point) -> Bool {
  dot(other - self, other - self) <= km * km
}

pub fn Line.comes_within(self, km: F64, point: Point) -> Bool {
  if @from.is_within(km, point) or @to.is_within(km, point) { return true }
  along = @to - @from
  0.0 < dot(point - @from, along) < dot(along, along)
    and @side_of(point) * @side_of(point) <= km * km * dot(along, along)
}

fn Line.separates(self, a: Point, b: Point) -> Bool { @side_of(a) * @side_of(b) < 0.0 }

pub fn Line.crosses(self, other: Line) -> Bool {
  @separates(other.from, other.to) and other.separates(@from, @to)
}
