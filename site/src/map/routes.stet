// The lines that are drawn over the map.
import ../pointer
import ../rules/forecast { Forecast }
import ../rules/game { Game }
import ../rules/land { Land, PlaceId, nest }
import ../rules/migration { sight_km }
import ../rules/storm { Storm, storm_km }
import ../session
import ./paths { moved_to, through, xy }

pub type Ink = yours | proposed | faded | expected | flown | worn

pub view Route(path: [PlaceId], land: Land, ink: Ink) {
  <polyline class="route route-{ink.name}" points={through(path, land)}/>
}

// It's drawn under the places, so that their names can be read through it.
pub view StormCloud(storm: Storm?) {
  center = storm?.center else return

  <g class="storm" transform={moved_to(center)}>
    <pattern
      id="rain"
      width="34"
      height="44"
      patternUnits="userSpaceOnUse"
      patternTransform="rotate(20)"
    >
      <path d="M8 3 v13 M25 25 v13"/>
    </pattern>
    <circle class="cloud" r={storm_km}/>
    <circle r={storm_km} fill="url(#rain)"/>
  </g>
}

// The lines that bear on the player's next move.
pub view Outlook(game: Game) {
  match game.stage {
    :practice(school) => <Reach from={nest} range={school.training.range} land={game.land}/>
    :leading(escort) => {
      <Reach from={escort.here()} range={escort.training.range} land={game.land}/>
      <Route path={escort.course} land={game.land} ink={:yours}/>
    }
    :wild(plan) => {
      <polyline class="sight" points={through(plan.path, game.land)} stroke-width={2.0 * sight_km}/>
      if session.outlook is some(outlook) { <Expected outlook={outlook} land={game.land}/> }
      <Route path={game.journeys[0].course} land={game.land} ink={:faded}/>
    }
    :over => <History game={game} upto={game.journeys.size - 1}/>
  }
}

// One journey, over the tracks that those before it have worn.
pub view History(game: Game, upto: Int) {
  shown = game.journeys.get(upto) else return

  if shown.was_led() {
    <Route path={shown.course} land={game.land} ink={:yours}/>
  } else {
    for i in 1..upto {
      <Route path={game.journeys[i].track()} land={game.land} ink={:worn}/>
    }
    <Route path={game.journeys[0].course} land={game.land} ink={:faded}/>
    <Route path={shown.track()} land={game.land} ink={:flown}/>
  }
}

view Expected(outlook: Forecast, land: Land) {
  for shortfall in outlook.shortfalls {
    backward = land.leg(shortfall.to, shortfall.from)
    share = F64(shortfall.km) / F64(land.km(shortfall.from, shortfall.to))
    <polyline class="hunger" points="{xy(backward.at(share))} {xy(backward.from)}"/>
  }
  <Route path={outlook.course} land={land} ink={:expected}/>
}

view Reach(from: PlaceId, range: Int, land: Land) {
  <circle class="reach" transform={moved_to(land.at(from))} r={range}/>
  if pointer.choice is some(to) {
    <Route path={[from, to]} land={land} ink={:proposed}/>
  }
}
