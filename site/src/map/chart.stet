// The big map. What's drawn on it depends on which section of the notebook is open.
import extra/zoomable { Zoom, Zoomable }
import widgets/toasts
import ../notebook
import ../playback
import ../pointer
import ../refusals { refusal }
import ../rules/crane { Crane }
import ../rules/flock { is_remembered }
import ../rules/game { Game }
import ../rules/land { Place, PlaceId, coast, nest }
import ../saves
import ../session
import ../words { describe }
import ./labels { Labels, labels }
import ./legend { Legend }
import ./paths { moved_to }
import ./routes { History, Outlook, Route, StormCloud }
import ./scenery { Scenery }
import ./sky { Sky }
import ./symbols { Symbol }

live takes_clicks = notebook.section == :journal and playback.airborne is none

// The route that the map is about just now.
live route: List<PlaceId> = match (notebook.section, session.current.stage) {
  (_, :practice(_)) => []
  (:flock, _) if notebook.bird is some(bird) => bird.route
  (:atlas, _) => session.current.journeys.get(notebook.plate)?.track() else []
  (_, :leading(escort)) => escort.course
  (_, :wild(_)) => session.outlook?.course else []
  (_, :over) => session.current.journeys.last()?.track() else []
}

live names: Labels = labels(@route, saves.opening.land)

pub view Chart(game: Game) {
  var zoom = Zoom()

  <div class="chart" class.piloted={game.journeys.is_empty()}>
    <Zoomable label="The flyway" most={3.0} zoom={edit @zoom}>
      <div class="layers" class.distant={@zoom.scale < 2.0}>
        <svg viewBox="0 0 1000 1000" role="img" aria-label="A map of the flyway">
          <Scenery land={saves.opening.land} seed={game.seed} season={game.date.season}/>
          if notebook.section == :flock and notebook.bird is some(bird) {
            <Recollection bird={bird} game={game}/>
          } else {
            <Country game={game}/>
          }
        </svg>
        <Sky game={game}/>
      </div>
    </Zoomable>
    <Legend game={game}/>
  </div>
}

// Once the cranes are on their own, the places that none of them remembers are faint.
view Country(game: Game) {
  live is_wild = not game.journeys.is_empty()

  if notebook.section == :atlas {
    <History game={game} upto={notebook.plate}/>
  } else {
    <Outlook game={game}/>
  }
  <StormCloud storm={notebook.storm}/>
  for id, place in game.land.places key id {
    <Marker id={id} place={place} is_unknown={@is_wild and not is_remembered(game.flock, id)}/>
  }
  for id in @names.large.keys() { <LargeName id={id}/> }
}

// The map in one bird's head.
view Recollection(bird: Crane, game: Game) {
  <StormCloud storm={notebook.storm}/>
  if game.stage is not :practice(_) {
    <Route path={bird.route} land={game.land} ink={:flown}/>
  }
  for id, place in game.land.places key id {
    if bird.memory.get(id) is some(food) { <Marker id={id} place={Place { ..place, food }}/> }
  }
  for id in @names.large.keys() {
    if bird.remembers(id) { <LargeName id={id}/> }
  }
}

// These are drawn after all the markers, so that none covers them. Only a small map shows them.
view LargeName(id: PlaceId) {
  middle = @names.large.get(id) else return

  <text class="large-name" class.home={id == nest or id == coast} transform={moved_to(middle)}>
    {saves.opening.land.name(id)}
  </text>
}

// The journal has a button for each choice too, so a marker doesn't need to take the focus.
view Marker(id: PlaceId, place: Place, is_unknown: Bool = false) {
  live is_choice = @takes_clicks and session.choices.has(id)
  live is_out_of_the_way =
    session.offers.any(offer => offer.place == id and not offer.prospect.is_on_course)

  fn pick() {
    if not @takes_clicks { return }
    if @is_choice { session.choose(id) } else { toasts.show(refusal(id, session.current)) }
  }

  <g
    id="place-{id}"
    class="place"
    role="presentation"
    class.home={place.kind == :home}
    class.stormy={notebook.storm is some(storm) and storm.covers(id, saves.opening.land)}
    class.unknown={is_unknown}
    class.choosable={@is_choice}
    class.open={@is_choice and not @is_out_of_the_way}
    class.pointed={(@is_choice and pointer.choice == id) or pointer.call == id}
    transform={moved_to(place.at)}
    data-tip="{place.name}: {describe(place)}{if is_unknown { ", unknown to the flock" } else { "" }}"
    on.click={pick()}
    on.pointerenter={if @is_choice { pointer.point_at(id, :choose) }}
    on.pointerleave={pointer.point_at(none, :choose)}
  >
    <circle class="halo" cy="-6" r="29"/>
    <Symbol kind={place.kind} food={place.food}/>
    <text y={label_offset(id)} class.crowded-out={@names.crowded_out.has(id)}>{place.name}</text>
  </g>
}

fn label_offset(id: PlaceId) -> Int {
  if id == nest { -31 } else if id == coast { 48 } else { 34 }
}
