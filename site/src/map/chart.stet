// The big map.
import extra/zoomable { Zoomable }
import ../notebook
import ../rules/flock { is_remembered }
import ../rules/game { Game }
import ../rules/land { Place, PlaceId, coast, nest }
import ../session
import ../words { describe }
import ./paths { moved_to }
import ./routes { History, Outlook, Route }
import ./scenery { Scenery }
import ./sky { Sky }
import ./symbols { Symbol }

pub view Chart(game: Game) {
  <div class="chart">
    <Zoomable label="The flyway" most={3.0}>
      <div class="layers">
        <svg viewBox="0 0 1000 1000" role="img" aria-label="A map of the flyway">
          <Scenery land={session.opening.land} seed={game.seed} season={game.date.season}/>
          match notebook.section {
            :journal => <Outlook game={game}/>
            :atlas => <History game={game} upto={notebook.plate}/>
            :flock => if notebook.bird is some(bird) and game.stage is not :practice(_) {
              <Route path={bird.route} land={game.land} ink={:flown}/>
            }
          }
          for id, place in game.land.places key id {
            if notebook.section == :flock and notebook.bird is some(bird) {
              if bird.memory.get(id) is some(food) {
                <Marker id={id} place={Place { ..place, food }} is_known={true}/>
              }
            } else {
              <Marker id={id} place={place} is_known={is_lit(id, game)}/>
            }
          }
        </svg>
        <Sky game={game}/>
      </div>
    </Zoomable>
  </div>
}

// Once the cranes are on their own, the places that none of them remembers are faint.
fn is_lit(id: PlaceId, game: Game) -> Bool {
  game.journeys.is_empty() or is_remembered(game.flock, id)
}

// The journal has a button for each choice too, so a marker doesn't need to take the focus.
view Marker(id: PlaceId, place: Place, is_known: Bool) {
  live is_choice =
    session.choices.has(id) and session.airborne is none and notebook.section == :journal
  live is_out_of_the_way =
    session.offers.any(offer => offer.place == id and not offer.prospect.is_on_course)

  <g
    id="place-{id}"
    class="place"
    role="presentation"
    class.home={place.kind == :home}
    class.unknown={not is_known}
    class.choosable={@is_choice}
    class.open={@is_choice and not @is_out_of_the_way}
    class.pointed={session.pointed == id}
    transform={moved_to(place.at)}
    data-tip="{place.name}: {describe(place)}"
    on.click={if @is_choice { session.choose(id) }}
    on.pointerenter={if @is_choice { session.point_at(id) }}
    on.pointerleave={session.point_at(none)}
  >
    <circle class="halo" cy="-3" r="34"/>
    <Symbol kind={place.kind} food={place.food}/>
    <text y={label_offset(id)}>{place.name}</text>
  </g>
}

fn label_offset(id: PlaceId) -> Int {
  if id == nest { -31 } else if id == coast { 48 } else { 31 }
}
