// Keeps the game in the browser, as a map number and a list of moves. No other file writes there.
//
// A save that can't be played is never written over, unless the player accepts a new flock in its
// place. Another tab can store one at any time, so each write asks `may_write` first.
import json { Json }
import storage
import ./playback
import ./rules/game { Game, Help, Move, edition, take_back }

pub type MapNumber = Int where 1 <= it <= 9999, "Choose a map from 1 to 9999."

const first_map: MapNumber = 17

// Make one with `Save(…)`, which marks it with this edition. The default is for the saves that were
// made before there were editions.
pub data Save { edition: Int = 1, seed: MapNumber = first_map, moves: List<Move> = [] }
pub Save is Json

pub fn Save.new(seed: MapNumber = first_map, moves: [Move] = []) -> Save {
  Save { edition, seed, moves }
}

// What every edition's saves have. Another edition may have moves that this one has never heard of.
data Outline is Json { edition: Int = 1, seed: MapNumber, moves: json.RawJson }

fn read_save(text: Str) -> Save? {
  outline = try json.try_decode<Outline>(text)
  if outline.edition == edition { return json.try_decode<Save>(text) }

  // Its moves are left unread, so that nothing replays them.
  Save { edition: outline.edition, seed: outline.seed }
}

const save_key = "cranes"

// Why what's stored can't be played.
pub type Trouble = unreadable | other_rules(map: MapNumber)

type Stored = playable(Save) | unplayable(Trouble)

// The page used to save in `:local`, where a killed browser loses moves. A game that's there stands
// in until there's one in `:unsent`. It isn't copied over as the page opens, since after a kill
// that would replace the later game, which takes a moment to come back.
fn read_storage() -> Stored {
  text =
    Storage.get(:unsent, save_key) else Storage.get(:local, save_key) else return :playable(Save())

  save = read_save(text) else return :unplayable(:unreadable)
  if save.edition == edition { :playable(save) } else { :unplayable(:other_rules(save.seed)) }
}

// What was there at the last look. The slot can't tell us, since it stops looking while it has
// moves that it couldn't save.
var stored: Stored = read_storage()

pub live trouble: Trouble? = if @stored is :unplayable(reason) { reason } else { none }

// This does the writing, and keeps any moves that couldn't be written. Until it has a save of its
// own, it goes on from the one that was found.
live slot = storage.slot(
  save_key,
  if @stored is :playable(save) { save } else { Save() },
  from_text: read_save,
  area: :unsent,
  on.outside_change: playback.skip(),
)

live other_tabs = storage.watch(save_key, on.outside_change: look_again())

fn look_again() {
  @stored = read_storage()
  @slot.read_again()
}

// A tab that was frozen may not have heard what another has stored.
fn may_write() -> Bool {
  look_again()
  @trouble is none
}

// These are kept apart, so that the map is generated again only for a new seed, and the game is
// played again only for new moves.
live seed = @slot.value.seed
live moves = @slot.value.moves

pub live opening = Game(@seed)
pub live latest = @opening.after(@moves)

// Returns the game as it was just before the move, or none if the save mustn't be touched.
pub fn add_move(move: Move) -> Game? {
  if not may_write() { return none }
  earlier = copy @latest
  @slot.change(it => it.moves.push(move))
  earlier
}

pub fn undo(help: Help) {
  if may_write() { @slot.change(it => take_back(edit it.moves, help)) }
}

pub fn start_over(map: MapNumber) {
  playback.skip()
  if may_write() { @slot.set(Save(map)) }
}

// The offer lapses if another tab has since stored something else, such as a game that can be
// played.
pub fn accept_new_flock(offered_for: Trouble) {
  look_again()
  if @trouble != offered_for { return }

  // The old text goes first, so that the new flock can be played even if it can't be saved.
  _ = Storage.set(:local, save_key, none)
  _ = Storage.set(:unsent, save_key, none)
  start_over(if offered_for is :other_rules(map) { map } else { first_map })
}
