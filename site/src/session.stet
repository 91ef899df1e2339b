// The game in progress, which is kept in the browser as a seed and a list of moves.
import json { Json }
import storage
import ./map/flight { flight_of }
import ./playback
import ./pointer
import ./rules/forecast { Offer }
import ./rules/game { Game, Help, Move, edition, take_back }
import ./rules/land { PlaceId }

pub type MapNumber = Int where 1 <= it <= 9999, "Choose a map from 1 to 9999."

const first_map: MapNumber = 17

// Make one with `Save(…)`, which marks it with this edition. The default is for the saves that were
// made before there were editions.
pub data Save { edition: Int = 1, seed: MapNumber = 17, moves: List<Move> = [] }
pub Save is Json

pub fn Save.new(seed: MapNumber = first_map, moves: [Move] = []) -> Save {
  Save { edition, seed, moves }
}

// What every edition's saves have. Another edition may have moves that this one has never heard of.
data Outline is Json { edition: Int = 1, seed: MapNumber, moves: json.RawJson }

fn read_save(text: Str) -> Save? {
  outline = try json.try_decode<Outline>(text)
  if outline.edition == edition { return json.try_decode<Save>(text) }

  // Its moves are left unread, so that nothing replays them.
  Save { edition: outline.edition, seed: outline.seed }
}

const save_key = "cranes"

// The page used to save in `:local`, where a killed browser loses moves. A game that's there stands
// in until there's one in `:unsent`. It isn't copied over as the page opens, since after a kill
// that would replace the later game, which takes a moment to come back.
live older_save = storage.slot(save_key, Save(), from_text: read_save)

live save = storage.slot(
  save_key,
  @older_save.value,
  from_text: read_save,
  area: :unsent,
  on.outside_change: playback.skip(),
)

// Why what's stored can't be played. While there's a reason, only `accept_new_flock` writes to it.
pub type Trouble = unreadable | other_rules(map: MapNumber)

pub var trouble: Trouble? = stored_trouble()

live other_tabs = storage.watch(save_key, on.outside_change: look_again())

// This doesn't ask the slot, which stops looking at what's stored while it has moves that it
// couldn't save.
fn stored_trouble() -> Trouble? {
  text = Storage.get(:unsent, save_key) else try Storage.get(:local, save_key)
  found = read_save(text) else return :unreadable
  if found.edition == edition { none } else { :other_rules(found.seed) }
}

// A tab that was frozen may not have heard what another has stored.
fn look_again() {
  @older_save.read_again()
  @save.read_again()
  @trouble = stored_trouble()
}

fn may_save() -> Bool {
  look_again()
  @trouble is none
}

// The opening is kept apart, so that the map isn't generated again for each move.
live seed = @save.value.seed
pub live opening = Game(@seed)

live latest = @opening.after(@save.value.moves)

// The game that the page shows, which waits for the birds to land.
pub live current: Game = playback.earlier else @latest

pub live offers: List<Offer> = match @current.stage {
  :wild(plan) if not @current.restorations.has(@current.date) =>
    forecast.offers(plan, @current.flock, @current.land)
  else => []
}

// The places that the player can pick on the map now.
pub live choices: List<PlaceId> = match @current.stage {
  :practice(school) => school.choices(@current.land)
  :leading(escort) => escort.choices(@current.land)
  else => @offers.map(offer => offer.place)
}

pub fn choose(place: PlaceId) {
  if not @choices.has(place) { return }
  play(if @current.stage is :wild(_) { :restore(place) } else { :fly_to(place) })
}

pub fn call(stop: PlaceId) { play(:call(stop)) }

pub fn migrate() { play(:migrate) }

pub fn undo(help: Help) {
  if may_save() { @save.change(it => take_back(edit it.moves, help)) }
}

pub fn start_over(map: MapNumber) {
  playback.skip()
  if may_save() { @save.set(Save(map)) }
}

// The offer lapses if another tab has since stored something else, such as a game that can be
// played.
pub fn accept_new_flock(offered_for: Trouble) {
  look_again()
  if @trouble != offered_for { return }

  // The old text goes first, so that the new flock can be played even if it can't be saved.
  _ = Storage.set(:local, save_key, none)
  _ = Storage.set(:unsent, save_key, none)
  start_over(if offered_for is :other_rules(map) { map } else { first_map })
}

fn play(move: Move) {
  if playback.is_busy() or not may_save() { return }
  earlier = copy @latest
  pointer.clear()
  @save.change(it => it.moves.push(move))

  flight = flight_of(move, earlier, @latest) else return
  playback.start(flight, earlier)
}
