// Works out where each bird is while a move plays out. The move itself has already been decided.
import ../rules/crane { Crane }
import ../rules/game { Game, Move }
import ../rules/geometry { Point }
import ../rules/land { Land, PlaceId, coast, nest }
import ../rules/survey { map_size }
import ../rules/trip { Fate }

// A bird's stops keep pace with the flight's, though they may differ from them or end sooner.
pub data Flyer { key id: Size, stops: List<PlaceId>, is_chick: Bool, fate: Fate }

pub data Flight {
  course: List<PlaceId>,
  flyers: List<Flyer>,
  has_pilot: Bool,
  has_van: Bool = false,
}

// The flight that a move makes, given the game on either side of it.
pub fn flight_of(move: Move, earlier: Game, later: Game) -> Flight? {
  match (earlier.stage, move) {
    (:practice(_), :fly_to(place)) => behind_pilot([nest, place, nest], earlier.flock, [])
    (:leading(escort), :fly_to(place)) => {
      passengers: List<Crane> = if later.stage is :leading(next) { next.passengers() } else { [] }
      behind_pilot([escort.here(), place], earlier.flock, passengers.map(chick => chick.band.id))
    }
    (:wild(_), :migrate) => {
      journey = try later.journeys.last()
      track = journey.track()

      // If every bird is lost on the first leg, there's no landing to fly to.
      if track.size < 2 { return none }
      flyers = journey.trips.sorted_by(trip => -trip.departed.experience).map(trip => Flyer {
        id: trip.crane.band.id,
        stops: trip.crane.route,
        is_chick: trip.crane.age(journey.date.year) == 0,
        fate: trip.fate,
      })

      Flight { course: track, flyers, has_pilot: false }
    }
    else => none
  }
}

fn behind_pilot(course: [PlaceId], chicks: [Crane], passengers: [Size]) -> Flight {
  ids = chicks.map(chick => chick.band.id).filter(id => not passengers.has(id))
  flyers = ids.map(id => Flyer { id, stops: course, is_chick: true, fate: :arrived })
  Flight { course, flyers, has_pilot: true, has_van: not passengers.is_empty() }
}

// Progress is counted in legs, so 1.5 is halfway along the second.
pub fn Flight.end(self) -> F64 { F64(@course.size - 1) }

pub fn leg_at(progress: F64, stops: [PlaceId]) -> Int {
  progress.floor().to_int_clamped(0, stops.size - 2)
}

pub fn Flight.legs_per_second(self, progress: F64, land: Land) -> F64 {
  leg = leg_at(progress, @course)
  1.0 / (0.35 + F64(land.km(@course[leg], @course[leg + 1])) / 330.0)
}

// `heading` is one unit long.
pub data Pose { at: Point, heading: Point }

pub fn pose(stops: [PlaceId], progress: F64, land: Land) -> Pose {
  require stops.size >= 2

  leg = leg_at(progress, stops)
  share = min(progress - F64(leg), 1.0)

  // It slows down over each stop, and swings round to its new heading as it leaves.
  eased = (share + share * share * (3.0 - 2.0 * share)) / 2.0
  turn = min(share * 4.0, 1.0)
  heading =
    heading_of(max(leg - 1, 0), stops, land) * (1.0 - turn) + heading_of(leg, stops, land) * turn
  Pose { at: land.leg(stops[leg], stops[leg + 1]).at(eased), heading: unit(heading) }
}

fn heading_of(leg: Int, stops: [PlaceId], land: Land) -> Point {
  unit(land.at(stops[leg + 1]) - land.at(stops[leg]))
}

fn unit(way: Point) -> Point { way / max(way.length(), 0.001) }

// A place in the formation that this pose leads. A large flock makes several Vs, one behind
// another.
pub fn Pose.in_formation(self, slot: Size) -> Pose {
  (vee, position) = (slot / 11, slot % 11)
  rank = F64((position + 1) / 2)
  sideways = Point { x: -@heading.y, y: @heading.x } * (if position % 2 == 0 { 1.0 } else { -1.0 })
  Pose { ..self, at: @at - @heading * (rank * 19.0 + F64(vee) * 42.0) + sideways * (rank * 14.0) }
}

// How far a bird's picture reaches from its middle, whichever way it faces.
const bird_reach = 28.0

// Near the map's edge, the back of a formation closes up so that no bird is cut off.
pub fn Pose.on_the_map(self) -> Pose {
  (least, most) = (bird_reach, map_size - bird_reach)
  Pose { ..self, at: Point { x: @at.x.clamp(least, most), y: @at.y.clamp(least, most) } }
}
