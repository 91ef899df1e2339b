// The big map.
import ../rules/game { Game }
import ../rules/land { Place }
import ./paths { moved_to }
import ./scenery { Scenery }
import ./symbols { Symbol }

pub view Chart(game: Game) {
  <div class="chart">
    <svg viewBox="0 0 1000 1000" role="img" aria-label="A map of the flyway">
      <Scenery seed={game.seed} season={game.date.season}/>
      for id, place in game.land.places key id { <Marker place={place}/> }
    </svg>
  </div>
}

view Marker(place: Place) {
  <g class="place" class.home={place.kind == :home} transform={moved_to(place.at)}>
    <Symbol kind={place.kind} food={place.food}/>
    <text y={if place.kind == :home { 43 } else { 31 }}>
      {place.name}
    </text>
  </g>
}
