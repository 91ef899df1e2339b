// The game in progress, and the moves that the player can make in it.
import ./map/flight { flight_of }
import ./playback
import ./pointer
import ./rules/forecast { Forecast, Offer }
import ./rules/game { Game, Move }
import ./rules/land { PlaceId }
import ./saves

// The game that the page shows, which waits for the birds to land.
pub live current: Game = playback.earlier else saves.latest

// What can be foreseen of the next journey, whenever they're to fly it alone.
pub live outlook: Forecast? = match @current.stage {
  :wild(plan) => forecast.forecast(plan, @current.flock, @current.land)
  else => none
}

pub live offers: List<Offer> = match @current.stage {
  :wild(plan) if not @current.restorations.has(@current.date) =>
    forecast.offers(plan, @current.flock, @current.land)
  else => []
}

// The places that the player can pick on the map now.
pub live choices: List<PlaceId> = match @current.stage {
  :practice(school) => school.choices(@current.land)
  :leading(escort) => escort.choices(@current.land)
  else => @offers.map(offer => offer.place)
}

pub fn choose(place: PlaceId) {
  if not @choices.has(place) { return }
  play(if @current.stage is :wild(_) { :restore(place) } else { :fly_to(place) })
}

pub fn call(stop: PlaceId) { play(:call(stop)) }

pub fn migrate() { play(:migrate) }

fn play(move: Move) {
  if playback.is_busy() { return }
  earlier = saves.add_move(move) else return
  pointer.clear()
  if flight_of(move, earlier, saves.latest) is some(flight) { playback.start(flight, earlier) }
}
