// Plays a flight out on the map. Its move has already been saved, but the page shows the game as it
// was until the birds have landed.
import ./map/flight { Flight }
import ./pointer
import ./rules/game { Game }

data Scene { earlier: Game, flight: Flight }

var scene: Scene? = none
pub var progress = 0.0

pub live airborne: Flight? = @scene?.flight

// The game as it was at takeoff, while they're in the air.
pub live earlier: Game? = @scene?.earlier

// Whether it's too soon for another move.
pub fn is_busy() -> Bool { @scene is not none or settle.running }

pub fn start(flight: Flight, take at_takeoff: Game) {
  if Window.matches_media("(prefers-reduced-motion: reduce)") {
    settle()
  } else {
    show(Scene { earlier: at_takeoff, flight })
  }
}

pub fn skip() {
  show.stop()
  touch_down()
}

// With no flight to watch, the second half of a double click would make the next move too.
action settle() {
  restart if running

  await sleep(500ms)
}

action show(shown: Scene) {
  restart if running

  @scene = shown
  @progress = 0.0
  var last_frame = await Window.next_frame()
  while @progress < shown.flight.end() {
    now = await Window.next_frame()

    // A hidden tab gets no frames, so a long gap counts as a short one.
    seconds = min(now - last_frame, 250.0) / 1000.0
    @progress += seconds * shown.flight.legs_per_second(@progress, shown.earlier.land)
    last_frame = now
  }

  touch_down()
}

fn touch_down() {
  @scene = none
  pointer.clear()
}
