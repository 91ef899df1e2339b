// The lines that are drawn over the map.
import ../rules/game { Game }
import ../rules/land { Land, PlaceId, nest }
import ../session
import ./paths { moved_to, through }

pub type Ink = yours | proposed

pub view Route(path: [PlaceId], land: Land, ink: Ink) {
  <polyline class="route route-{ink.name}" points={through(path, land)}/>
}

// The lines that bear on the player's next move.
pub view Outlook(game: Game) {
  match game.stage {
    :practice(school) => <Reach from={nest} range={school.training.range} land={game.land}/>
    :leading(escort) => {
      <Reach from={escort.here()} range={escort.training.range} land={game.land}/>
      <Route path={escort.course} land={game.land} ink={:yours}/>
    }
    else => {}
  }
}

view Reach(from: PlaceId, range: Int, land: Land) {
  <circle class="reach" transform={moved_to(land.at(from))} r={range}/>
  if session.pointed is some(to) { <Route path={[from, to]} land={land} ink={:proposed}/> }
}
