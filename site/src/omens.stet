// Tells what the flock will do on its next journey, in sentences. What it did is in story.stet.
import ./rules/crane { Crane, name_of }
import ./rules/flock { belief }
import ./rules/land { Land, PlaceId }
import ./rules/plan { Plan }
import ./rules/storm { Storm }
import ./rules/way_round { StormResponse, reroute }
import ./words { listed, place_names }

// A storm can undo either half of the season's change, so this tells only what's left of it.
pub fn intent(plan: Plan, land: Land) -> Text {
  aim = match plan.change {
    :call(stop, _) if plan.path.has(stop) => "go back to {land.name(stop)}"
    :call(stop, _) => "go back to {land.name(stop)}, but the storm is in the way"
    :swap(stop, other) if plan.path.has(other) and not plan.path.has(stop) =>
      "try {land.name(other)} in place of {land.name(stop)}"
    :cut(stop) | :swap(stop, _) if not plan.path.has(stop) => "cut the corner at {land.name(stop)}"
    :add(other, _) | :swap(_, other) if plan.path.has(other) => "add a stop at {land.name(other)}"
    _ if plan.path != plan.usual() => "retrace its last journey where the storm allows"
    else => "retrace its last journey"
  }

  "{name_of(plan.leader)} leads, and means to {aim}."
}

// What they'd do if they flew this spring's plan southward, with today's memories. The storm is
// centered on their own plan, so only a call can take that clear of it.
pub fn foretelling(storm: Storm, spring: Plan, flock: [Crane], land: Land) -> Text {
  prospect = match reroute(spring.path.reversed(), storm, flock, land).1 {
    :round(from, [], to) => "They know a way round it, straight {span(from, to, land)}."
    :round(_, via, _) => "They know a way round it, by {place_names(via, land)}."
    :through(from, to) => "They know no way round {span(from, to, land)}."
    :clear => "The way that you've called them keeps clear of it."
  }

  "A storm will come in autumn, where the map shows it. {prospect}"
}

// How the storm changes this autumn's journey. The course has any marsh that they'll drop in on.
pub fn response(plan: Plan, course: [PlaceId], flock: [Crane], land: Land) -> Text? {
  StormResponse { storm, usual, passage } = try plan.storm_response
  var text = "The storm has come."
  match passage {
    :round(from, [], to) => text.add(" They'll go round it, straight {span(from, to, land)}.")
    :round(_, via, _) => text.add(" They'll go round it by {vouched_for(via, flock, land)}.")
    :clear | :through(_, _) => if storm.legs_hit(course, land).is_empty() {
      text.add(" Their course keeps clear of it.")
    }
  }

  // A stop that they only thought of adding this season has never been mentioned, as a call has.
  unmentioned = if plan.change is :call(_, _) { none } else { plan.change.added() }
  skipped = usual.filter(stop => not course.has(stop) and unmentioned != stop)
  if not skipped.is_empty() {
    text.add(" They'll skip {place_names(skipped, land)} because of it.")
  }

  text
}

pub fn warning(plan: Plan, course: [PlaceId], land: Land) -> Text? {
  StormResponse { storm, passage, .. } = try plan.storm_response
  hit = storm.legs_hit(course, land)
  if hit.is_empty() { return none }
  :through(start, end) = passage else panic("a course that was clear touches the storm")
  spans = hit.map(((from, to)) => span(from, to, land))
  "They know no way round {span(start, end, land)}, and will fly through the storm {listed(spans)}. "
    + "Each bird has one chance in three of dying on {if hit.size == 1 { "that leg" } else { "each of those legs" }}."
}

fn span(from: PlaceId, to: PlaceId, land: Land) -> Text {
  "from {land.name(from)} to {land.name(to)}"
}

// Names the places, each with the most experienced bird that remembers it.
fn vouched_for(places: [PlaceId], flock: [Crane], land: Land) -> Text {
  var by_witness = Map<Size, List<PlaceId>>()
  for place in places {
    account = belief(flock, place) else panic("they planned through a place that none remembers")
    by_witness.get_or_insert(account.witness, []).push(place)
  }

  by_witness
    .map((id, known) => "{place_names(known, land)}, which {name_of(id)} remembers")
    .join(", and ")
}
