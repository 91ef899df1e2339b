// Where and when storms blow. How a flock gets round one is in way_round.stet.
import ./geometry { Point }
import ./land { Land, PlaceId, coast, legs, nest }

pub const storm_km = 200.0
pub const last_storm_year = 9

pub data Storm { center: Point }

pub fn is_storm_year(year: Int) -> Bool { year == 5 or year == 7 or year == last_storm_year }

// The storm is centered where spring's plan first gets halfway north.
pub fn foretell(northward: [PlaceId], land: Land) -> Storm {
  midway = (land.at(nest).y + land.at(coast).y) / 2.0
  (from, to) = legs(northward).first_where(((_, next)) => land.at(next).y <= midway)
    else panic("the plan never gets halfway")
  (start, end) = (land.at(from), land.at(to))
  x = start.x + (end.x - start.x) * (start.y - midway) / (start.y - end.y)
  Storm { center: Point { x, y: midway } }
}

pub fn Storm.covers(self, place: PlaceId, land: Land) -> Bool {
  land.at(place).is_within(storm_km, @center)
}

pub fn Storm.touches(self, from: PlaceId, to: PlaceId, land: Land) -> Bool {
  land.leg(from, to).comes_within(storm_km, @center)
}

pub spec fn Storm.misses(self, path: [PlaceId], land: Land) -> Bool {
  every i in 1..path.size { not @touches(path[i - 1], path[i], land) }
}

// Whether none of these places is in the storm. The homes are always far from one.
pub spec fn Storm.spares(self, stops: [PlaceId], land: Land) -> Bool {
  every stop in stops { stop == nest or stop == coast or not @covers(stop, land) }
}

// The legs of a path that touch the storm.
pub fn Storm.legs_hit(self, path: [PlaceId], land: Land) -> List<(PlaceId, PlaceId)> {
  legs(path).filter(((from, to)) => @touches(from, to, land))
}
