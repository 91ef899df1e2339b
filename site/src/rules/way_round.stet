// How a flock changes its plan for a storm.
import ./crane { Crane }
import ./flock { is_remembered }
import ./land { Land, PlaceId, coast, legs, nest }
import ./plan { Plan, believed_food, has_no_home_midway, round_trip_effort }
import ./storm { Storm }

// A way round leaves the usual path at `from`, and rejoins it at `to`. They fly `through` if they
// know none between those two.
pub type Passage =
  | clear
  | round(from: PlaceId, via: List<PlaceId>, to: PlaceId)
  | through(from: PlaceId, to: PlaceId)

// What a plan makes of a storm. `usual` is the path that it had before.
pub data StormResponse { storm: Storm, usual: List<PlaceId>, passage: Passage }

// The plan that they'll fly in place of this one, when the storm blows.
pub fn heed(storm: Storm, usual: Plan, flock: [Crane], land: Land) -> Plan {
  proved require usual.storm() is none and runs_between_homes(usual.path)
  claim result.leader == usual.leader and result.change == usual.change
  claim result.usual() == usual.path and identical(result.storm(), storm)
  claim runs_between_homes(result.path) and result.path.first() == usual.path.first()
  claim every place in result.path { usual.path.has(place) or is_remembered(flock, place) }
  claim heeds(result.path, usual.path, storm, flock, land)

  (path, passage) = reroute(usual.path, storm, flock, land)
  Plan { ..usual, path, storm_response: StormResponse { storm, usual: usual.path, passage } }
}

pub fn reroute(
  usual: [PlaceId],
  storm: Storm,
  flock: [Crane],
  land: Land,
) -> (List<PlaceId>, Passage) {
  require runs_between_homes(usual)
  claim runs_between_homes(result.0) and result.0.first() == usual.first()
  claim every place in result.0 { usual.has(place) or is_remembered(flock, place) }
  claim heeds(result.0, usual, storm, flock, land)

  // They're said to know no way round only between the ends of the gap, which they can't join.
  claim if result.1 is :through(start, end) {
    any from in 0..usual.size {
      any to in from + 1..usual.size {
        (usual[from], usual[to]) == (start, end)
          and is_gap(usual, from, to, storm, land)
          and not can_join(start, end, usual[..from + 1], usual[to..], storm, flock, land)
      }
    }
  }

  // Any other plan keeps clear of the storm.
  claim result.1 is :through(_, _) or storm.misses(result.0, land)

  is_hit = legs(usual).map(((from, to)) => storm.touches(from, to, land))
  (some(first), some(last)) =
    (is_hit.find_where(it => it), is_hit.find_last_where(it => it)) else return (usual, :clear)

  prove every i in 1..usual.size { is_hit[i - 1] == storm.touches(usual[i - 1], usual[i], land) }
  prove is_gap(usual, first, last + 1, storm, land)
  (head, tail) = (usual[..first + 1], usual[last + 1..])
  spare = spare_places(head, tail, flock, land)
  believed = believed_food(flock, land)
  ways = joins(usual[first], usual[last + 1], spare, storm, land)
  if ways.min_by(via => round_trip_effort(head + via + tail, land, believed)) is some(via) {
    proof goes_round(head + via + tail, usual, first, last + 1, via, spare, storm, flock, land)
    return (head + via + tail, :round(usual[first], via, usual[last + 1]))
  }

  prove ways.is_empty()
  prove not can_join(usual[first], usual[last + 1], head, tail, storm, flock, land)
  proof has_one_gap(usual, first, last + 1, storm, land)
  (without_stormy_stops(usual, storm, land), :through(usual[first], usual[last + 1]))
}

fn spare_places(head: [PlaceId], tail: [PlaceId], flock: [Crane], land: Land) -> List<PlaceId> {
  claim every place in result {
    0 <= place < land.places.size and is_spare(place, head, tail, flock)
  }

  claim every place in 0..land.places.size {
    result.has(place) or not is_spare(place, head, tail, flock)
  }

  land.ids()
    .filter(place => is_remembered(flock, place) and not head.has(place) and not tail.has(place))
}

fn without_stormy_stops(path: [PlaceId], storm: Storm, land: Land) -> List<PlaceId> {
  proved require runs_between_homes(path)
  claim runs_between_homes(result) and result.first() == path.first()
  claim drops_stormy_stops(result, path, storm, land)

  stops = path[1..path.size - 1].filter(stop => not storm.covers(stop, land))
  [path[0]] + stops + [path[path.size - 1]]
}

pub fn runs_between_homes(path: [PlaceId]) -> Bool {
  claim not result or has_no_home_midway(path)

  [from, .., to] = path else return false
  ((from, to) == (nest, coast) or (from, to) == (coast, nest))
    and path[1..path.size - 1].all(stop => stop != nest and stop != coast)
}

// Whether a path has no stop in the storm, and is the usual one if that's clear. If it isn't, the
// path is a way round if they know any, and otherwise just lacks the stops in the storm.
pub spec fn heeds(
  path: [PlaceId],
  usual: [PlaceId],
  storm: Storm,
  flock: [Crane],
  land: Land,
) -> Bool {
  storm.spares(path, land)
    and (not storm.misses(usual, land) or path == usual)
    and (every from in 0..usual.size {
      every to in from + 1..usual.size {
        if is_gap(usual, from, to, storm, land) {
          (head, tail) = (usual[..from + 1], usual[to..])
          if can_join(usual[from], usual[to], head, tail, storm, flock, land) {
            storm.misses(path, land) and joins_up(path, head, tail)
          } else {
            drops_stormy_stops(path, usual, storm, land)
          }
        }
      }
    })
}

spec fn drops_stormy_stops(path: [PlaceId], usual: [PlaceId], storm: Storm, land: Land) -> Bool {
  storm.spares(path, land)
    and (every stop in path { usual.has(stop) })
    and (every stop in usual { path.has(stop) or storm.covers(stop, land) })
}

// Whether the first leg that touches the storm starts at one position, and the last ends at
// another.
spec fn is_gap(path: [PlaceId], from: Int, to: Int, storm: Storm, land: Land) -> Bool {
  require 0 <= from < to < path.size

  storm.touches(path[from], path[from + 1], land)
    and storm.touches(path[to - 1], path[to], land)
    and (every i in 1..path.size {
      from < i <= to or not storm.touches(path[i - 1], path[i], land)
    })
}

// Whether they know a way between two places that's clear of the storm, by no stop, one or two.
spec fn can_join(
  from: PlaceId,
  to: PlaceId,
  head: [PlaceId],
  tail: [PlaceId],
  storm: Storm,
  flock: [Crane],
  land: Land,
) -> Bool {
  not storm.touches(from, to, land)
    or (any one in 0..land.places.size {
      is_spare(one, head, tail, flock)
        and not storm.touches(from, one, land)
        and (not storm.touches(one, to, land)
          or (any two in 0..land.places.size {
            two != one
              and is_spare(two, head, tail, flock)
              and not storm.touches(one, two, land)
              and not storm.touches(two, to, land)
          }))
    })
}

spec fn is_spare(place: PlaceId, head: [PlaceId], tail: [PlaceId], flock: [Crane]) -> Bool {
  (any crane in flock { crane.memory.has(place) }) and not head.has(place) and not tail.has(place)
}

// Whether a path is these two parts, with at most two places between them that are in neither.
spec fn joins_up(path: [PlaceId], head: [PlaceId], tail: [PlaceId]) -> Bool {
  0 <= path.size - head.size - tail.size <= 2
    and path[..head.size] == head
    and path[path.size - tail.size..] == tail
    and (every i in head.size..path.size - tail.size {
      not head.has(path[i]) and not tail.has(path[i])
    })
}

// Every way to stay clear of the storm between two places, by at most two of the spare ones. Those
// with fewer stops come first, so that they win a tie.
fn joins(
  from: PlaceId,
  to: PlaceId,
  spare: [PlaceId],
  storm: Storm,
  land: Land,
) -> List<List<PlaceId>> {
  claim every via in result { is_join(via, from, to, spare, storm, land) }
  claim if result.is_empty() {
    storm.touches(from, to, land)
      and (every one in spare {
        storm.touches(from, one, land)
          or (storm.touches(one, to, land)
            and (every two in spare {
              two == one or storm.touches(one, two, land) or storm.touches(two, to, land)
            }))
      })
  }

  firsts = spare.filter(place => not storm.touches(from, place, land))
  lasts = spare.filter(place => not storm.touches(place, to, land))
  direct: List<List<PlaceId>> = if storm.touches(from, to, land) { [] } else { [[]] }
  by_one = firsts.filter(one => lasts.has(one)).map(one => [one].list())
  by_two = firsts.flat_map(one => {
    lasts
      .filter(two => two != one and not storm.touches(one, two, land))
      .map(two => [one, two].list())
  })

  direct + by_one + by_two
}

spec fn is_join(
  via: [PlaceId],
  from: PlaceId,
  to: PlaceId,
  spare: [PlaceId],
  storm: Storm,
  land: Land,
) -> Bool {
  match via {
    [] => not storm.touches(from, to, land)
    [one] =>
      spare.has(one) and not storm.touches(from, one, land) and not storm.touches(one, to, land)
    [one, two] => one != two
      and spare.has(one)
      and spare.has(two)
      and not storm.touches(from, one, land)
      and not storm.touches(one, two, land)
      and not storm.touches(two, to, land)
    else => false
  }
}

proof fn has_one_gap(path: [PlaceId], from: Int, to: Int, storm: Storm, land: Land) {
  require 0 <= from < to < path.size and is_gap(path, from, to, storm, land)
  claim not storm.misses(path, land)
  claim every start in 0..path.size {
    every end in start + 1..path.size {
      not is_gap(path, start, end, storm, land) or (start == from and end == to)
    }
  }
}

proof fn goes_round(
  path: [PlaceId],
  usual: [PlaceId],
  from: Int,
  to: Int,
  via: [PlaceId],
  spare: [PlaceId],
  storm: Storm,
  flock: [Crane],
  land: Land,
) {
  require 0 <= from < to < usual.size and is_gap(usual, from, to, storm, land)
  require path == usual[..from + 1] + via + usual[to..]
  require is_join(via, usual[from], usual[to], spare, storm, land)
  require every place in spare {
    0 <= place < land.places.size and is_spare(place, usual[..from + 1], usual[to..], flock)
  }

  require runs_between_homes(usual)
  claim heeds(path, usual, storm, flock, land) and runs_between_homes(path)

  has_one_gap(usual, from, to, storm, land)
  prove can_join(usual[from], usual[to], usual[..from + 1], usual[to..], storm, flock, land)
  prove every place in via { place != nest and place != coast }
  prove joins_up(path, usual[..from + 1], usual[to..])
  prove storm.misses(path, land)
}
