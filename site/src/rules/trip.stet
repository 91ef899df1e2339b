// One bird's journey, whether it follows the ultralight or its elders.
import ./crane { Crane }
import ./land { Land, PlaceId }

// A bird that has `settled` gave up, and lives on at the last marsh that it reached. When no bird
// is left that knows the way, one that's `stranded` lives on like that too, and one that's `lost`
// dies. One that's `downed` died in a storm.
pub type Fate = flying | arrived | settled | exhausted | downed | caught | stranded | lost

// These name the kinds of fate for the claims. The code lists its own, so that one slip can't
// change both.
pub spec fn Fate.is_from_hunger(self) -> Bool { self is :settled | :exhausted }

// The bird set off on a leg, and never landed at its end.
pub spec fn Fate.is_mid_leg(self) -> Bool { @is_from_hunger() or self == :downed }

// The bird dropped out, whether or not the rest went on.
pub spec fn Fate.is_mishap(self) -> Bool { @is_mid_leg() or self == :caught }

// The bird could have gone on, but none that was left knew the way.
pub spec fn Fate.is_for_want_of_a_guide(self) -> Bool { self is :stranded | :lost }

pub type Trip {
  // The bird as it was when it left, and as it is now.
  pub readonly departed: Crane,
  pub readonly crane: Crane,
  pub readonly goal: PlaceId,
  // How much further it can fly without eating, in kilometers.
  pub readonly reserve: Int,
  pub readonly fate: Fate,
  // The place that it was making for, if hunger stopped it on the way.
  pub readonly short_of: PlaceId? = none,
}
  claim (@short_of is not none) == @fate.is_from_hunger()
  claim @crane.band == @departed.band
  // It learns the stops that it really makes and no others, and it forgets nothing.
  claim every place: PlaceId {
    @crane.memory.has(place) == (@departed.memory.has(place) or @crane.route.has(place))
  }
  // Even news of a place that it knows has to be seen for itself.
  claim every place: PlaceId {
    @crane.route.has(place) or @crane.memory.get(place) == @departed.memory.get(place)
  }
  claim @crane.experience == @departed.experience + @crane.route.size
  claim not @crane.route.is_empty()
  claim if @fate == :arrived { @crane.route.last() == @goal }

pub fn set_out(departed: Crane, land: Land, from: PlaceId, goal: PlaceId) -> Trip {
  claim identical(result.departed, departed) and result.goal == goal
  claim result.crane.route == [from] and result.fate == :flying
  claim result.crane.recalls_truly(land)

  var crane = departed
  crane.start_new_route()
  crane.visit(from, land.food(from))
  Trip { departed, crane, goal, reserve: departed.endurance(), fate: :flying }
}

pub fn Trip.last_stop(self) -> PlaceId { @crane.route[@crane.route.size - 1] }

// Whether the bird was still traveling when this leg began. The first leg is 1.
pub spec fn Trip.set_off_on(self, leg: Int) -> Bool {
  @crane.route.size > leg or (@crane.route.size == leg and @fate.is_mid_leg())
}

// Whether the bird made one stop each night, for as long as it lasted. That's the flock's stop, or
// for a stray, a marsh off the course in its place. So is any stop that it fell short of.
pub spec fn Trip.keeps_to(
  self,
  way: [PlaceId],
  course: [PlaceId],
  land: Land,
  may_stray: Bool,
) -> Bool {
  route = @crane.route
  route.size <= way.size
    and (every night, stop in route {
      stop == way[night]
        or (may_stray and night > 0 and land.is_marsh(stop) and not course.has(stop))
    })
    and (@fate.is_mishap() or route.size == way.size)
    and (not @fate.is_mid_leg() or route.size < way.size)
    and (if @short_of is some(stop) {
      way.get(route.size) == stop or (may_stray and land.is_marsh(stop) and not course.has(stop))
    })
}

// A bird stays behind only at a marsh that has food, so never at a home, and dies lost only where
// it couldn't have stayed. A bobcat only catches it on dry ground, and hunger only stops it short
// of a place that it hadn't the energy to reach.
pub spec fn Trip.ends_plausibly(self, land: Land) -> Bool {
  if @short_of is some(place) and @reserve >= land.km(@last_stop(), place) { return false }
  match @fate {
    :settled | :stranded => land.is_marsh(@last_stop()) and land.food(@last_stop()) != :dry
    :lost => not land.is_marsh(@last_stop()) or land.food(@last_stop()) == :dry
    :caught => land.food(@last_stop()) == :dry
    :flying | :arrived | :exhausted | :downed => true
  }
}

// The bird lands after flying this far, and eats what it finds.
pub fn Trip.land_at(edit self, place: PlaceId, km: Int, land: Land) {
  proved require @fate == :flying
  claim identical(@departed, old @departed) and @goal == old @goal
  claim @crane.has_stopped_at(place, old @crane, land)
  claim @fate == if place == @goal { Fate.arrived } else { Fate.flying }

  @crane.visit(place, land.food(place))
  @reserve = land.food(place).refill(@reserve - km, @departed.endurance())
  if place == @goal { @fate = :arrived }
}

// A bird in a crate is fed, but sees nothing.
pub fn Trip.ride_in_van(edit self) {
  claim identical(self, Trip { ..old self, reserve: @reserve })

  @reserve = max(@reserve, @departed.endurance() / 2)
}

pub fn Trip.end_early(edit self, fate: Fate, short_of: PlaceId? = none) {
  proved require fate is not :flying | :arrived
  proved require (short_of is not none) == fate.is_from_hunger()
  claim identical(self, Trip { ..old self, fate, short_of })

  @fate = fate
  @short_of = short_of
}
