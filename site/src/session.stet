// The game in progress, which is kept in the browser as a seed and a list of moves.
import json { Json }
import storage
import ./rules/game { Game, Move }
import ./rules/land { PlaceId }

pub type MapNumber = Int where 1 <= it <= 9999, "Choose a map from 1 to 9999."

pub data Save { seed: MapNumber = 17, moves: List<Move> = [] }
pub Save is Json

live save = storage.slot("cranes", Save {})

// The opening is kept apart, so that the map isn't generated again for each move.
live seed = @save.value.seed
pub live opening = Game(@seed)

pub live current = @opening.after(@save.value.moves)

// The places that the player can pick now.
pub live choices: List<PlaceId> = match @current.stage {
  :practice(school) => school.choices(@current.land)
  :leading(escort) => escort.choices(@current.land)
  else => []
}

// The choice that's under the pointer or has the focus, which the map picks out.
pub var pointed: PlaceId? = none

pub fn point_at(place: PlaceId?) { @pointed = place }

pub fn choose(place: PlaceId) {
  if @choices.has(place) { play(:fly_to(place)) }
}

fn play(move: Move) {
  @pointed = none
  @save.change(it => it.moves.push(move))
}
