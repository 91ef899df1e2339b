// The game in progress, which is kept in the browser as a seed and a list of moves.
import json { Json }
import storage
import ./map/flight { Flight, flight_of }
import ./rules/forecast { Offer }
import ./rules/game { Game, Help, Move, edition, take_back }
import ./rules/land { PlaceId }

pub type MapNumber = Int where 1 <= it <= 9999, "Choose a map from 1 to 9999."

const first_map: MapNumber = 17

// Make one with `Save(…)`, which marks it with this edition. The default is for the saves that were
// made before there were editions.
pub data Save { edition: Int = 1, seed: MapNumber = 17, moves: List<Move> = [] }
pub Save is Json

pub fn Save.new(seed: MapNumber = first_map, moves: [Move] = []) -> Save {
  Save { edition, seed, moves }
}

// What every edition's saves have. Another edition may have moves that this one has never heard of.
data Outline is Json { edition: Int = 1, seed: MapNumber, moves: json.RawJson }

fn read_save(text: Str) -> Save? {
  outline = try json.try_decode<Outline>(text)
  if outline.edition == edition { return json.try_decode<Save>(text) }

  // Its moves are left unread, so that nothing replays them.
  Save { edition: outline.edition, seed: outline.seed }
}

const save_key = "cranes"

// The page used to save in `:local`, where a killed browser loses moves. A game that's there stands
// in until there's one in `:unsent`. It isn't copied over as the page opens, since after a kill
// that would replace the later game, which takes a moment to come back.
live older_save = storage.slot(save_key, Save(), from_text: read_save)

live save = storage.slot(
  save_key,
  @older_save.value,
  from_text: read_save,
  area: :unsent,
  on.outside_change: skip_flight(),
)

// Why what's stored can't be played. While there's a reason, only `accept_new_flock` writes to it.
pub type Trouble = unreadable | other_rules(map: MapNumber)

pub var trouble: Trouble? = stored_trouble()

live other_tabs = storage.watch(save_key, on.outside_change: look_again())

// This doesn't ask the slot, which stops looking at what's stored while it has moves that it
// couldn't save.
fn stored_trouble() -> Trouble? {
  text = Storage.get(:unsent, save_key) else try Storage.get(:local, save_key)
  found = read_save(text) else return :unreadable
  if found.edition == edition { none } else { :other_rules(found.seed) }
}

// A tab that was frozen may not have heard what another has stored.
fn look_again() {
  @older_save.read_again()
  @save.read_again()
  @trouble = stored_trouble()
}

fn may_save() -> Bool {
  look_again()
  @trouble is none
}

// The opening is kept apart, so that the map isn't generated again for each move.
live seed = @save.value.seed
pub live opening = Game(@seed)

live latest = @opening.after(@save.value.moves)

// A move is saved at once, but the page shows the game as it was until the birds have landed.
data Playback { earlier: Game, flight: Flight }

var playback: Playback? = none
pub var progress = 0.0

pub live current: Game = @playback?.earlier else @latest
pub live airborne: Flight? = @playback?.flight

pub live offers: List<Offer> = match @current.stage {
  :wild(plan) if not @current.restorations.has(@current.date) =>
    forecast.offers(plan, @current.flock, @current.land)
  else => []
}

// The places that the player can pick on the map now.
pub live choices: List<PlaceId> = match @current.stage {
  :practice(school) => school.choices(@current.land)
  :leading(escort) => escort.choices(@current.land)
  else => @offers.map(offer => offer.place)
}

// The choice that's under the pointer or has the focus, which the map picks out.
pub var pointed: PlaceId? = none

pub fn point_at(place: PlaceId?) { @pointed = place }

// A marsh can be offered both for a call and to restore, so a call is pointed at apart.
pub var pointed_call: PlaceId? = none

pub fn point_at_call(stop: PlaceId?) { @pointed_call = stop }

pub fn choose(place: PlaceId) {
  if not @choices.has(place) { return }
  play(if @current.stage is :wild(_) { :restore(place) } else { :fly_to(place) })
}

pub fn call(stop: PlaceId) { play(:call(stop)) }

pub fn migrate() { play(:migrate) }

pub fn undo(help: Help) {
  if may_save() { @save.change(it => take_back(edit it.moves, help)) }
}

pub fn start_over(map: MapNumber) {
  skip_flight()
  if may_save() { @save.set(Save(map)) }
}

// The offer lapses if another tab has since stored something else, such as a game that can be
// played.
pub fn accept_new_flock(offered_for: Trouble) {
  look_again()
  if @trouble != offered_for { return }

  // The old text goes first, so that the new flock can be played even if it can't be saved.
  _ = Storage.set(:local, save_key, none)
  _ = Storage.set(:unsent, save_key, none)
  start_over(if offered_for is :other_rules(map) { map } else { first_map })
}

fn play(move: Move) {
  if @playback is not none or settle.running or not may_save() { return }
  earlier = copy @latest
  @pointed = none
  @pointed_call = none
  @save.change(it => it.moves.push(move))

  flight = flight_of(move, earlier, @latest) else return
  if Window.matches_media("(prefers-reduced-motion: reduce)") {
    settle()
  } else {
    show(Playback { earlier, flight })
  }
}

// With no flight to watch, the second half of a double click would make the next move too.
action settle() {
  restart if running

  await sleep(500ms)
}

action show(shown: Playback) {
  restart if running

  @playback = shown
  @progress = 0.0
  var last_frame = await Window.next_frame()
  while @progress < shown.flight.end() {
    now = await Window.next_frame()

    // A hidden tab gets no frames, so a long gap counts as a short one.
    seconds = min(now - last_frame, 250.0) / 1000.0
    @progress += seconds * shown.flight.legs_per_second(@progress, shown.earlier.land)
    last_frame = now
  }

  touch_down()
}

pub fn skip_flight() {
  show.stop()
  touch_down()
}

fn touch_down() {
  @playback = none
  @pointed = none
  @pointed_call = none
}
