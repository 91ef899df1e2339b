// How a flock changes its plan for a storm.
import ./crane { Crane }
import ./flock { is_remembered }
import ./land { Land, PlaceId, legs }
import ./plan { Plan, believed_food, round_trip_effort }
import ./storm { Storm }

// A way round leaves the usual path at `from`, and rejoins it at `to`.
pub type Passage = clear | round(from: PlaceId, via: List<PlaceId>, to: PlaceId) | through

pub data Detour { storm: Storm, usual: List<PlaceId>, passage: Passage }

// The plan that they'll fly in place of this one, when the storm blows.
pub fn heed(storm: Storm, usual: Plan, flock: [Crane], land: Land) -> Plan {
  (path, passage) = reroute(usual.path, storm, flock, land)
  Plan { ..usual, path, detour: Detour { storm, usual: usual.path, passage } }
}

pub fn reroute(
  usual: [PlaceId],
  storm: Storm,
  flock: [Crane],
  land: Land,
) -> (List<PlaceId>, Passage) {
  is_hit = legs(usual).map(((from, to)) => storm.touches(from, to, land))
  (some(first), some(last)) =
    (is_hit.find_where(it => it), is_hit.find_last_where(it => it)) else return (usual, :clear)

  (head, tail) = (usual[..first + 1], usual[last + 1..])
  spare = land.ids()
    .filter(place => is_remembered(flock, place) and not head.has(place) and not tail.has(place))
  believed = believed_food(flock, land)
  ways = joins(usual[first], usual[last + 1], spare, storm, land)
  if ways.min_by(via => round_trip_effort(head + via + tail, land, believed)) is some(via) {
    return (head + via + tail, :round(usual[first], via, usual[last + 1]))
  }

  stops = usual[1..usual.size - 1].filter(stop => not storm.covers(stop, land))
  ([usual[0]] + stops + [usual[usual.size - 1]], :through)
}

// Every way to stay clear of the storm between two places, by at most two of the spare ones. Those
// with fewer stops come first, so that they win a tie.
fn joins(
  from: PlaceId,
  to: PlaceId,
  spare: [PlaceId],
  storm: Storm,
  land: Land,
) -> List<List<PlaceId>> {
  firsts = spare.filter(place => not storm.touches(from, place, land))
  lasts = spare.filter(place => not storm.touches(place, to, land))
  var found = List<List<PlaceId>>()
  if not storm.touches(from, to, land) { found.push([]) }
  for place in firsts {
    if lasts.has(place) { found.push([place]) }
  }

  for first in firsts {
    for last in lasts {
      if first != last and not storm.touches(first, last, land) { found.push([first, last]) }
    }
  }

  found
}
