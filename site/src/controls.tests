// Every control that changes a game. Add a row for a new one, and it's tried with a double click
// (double_clicks.tests), a killed browser (saves.tests), and a save that mustn't be written over
// (panel/save_notice.tests).
import test_tabs { BrowserTab }
import ./helpers { marker }
import ./map_17 { hollow_fen, led_game, pilgrim_oak, sorrel_flats, summer }
import ./rules/game { Move }
import ./rules/players { moves_for }

// It's offered after these moves on map 17, once any `opener` has been clicked. A press adds `gain`
// moves to the save.
pub data Control { moves: List<Move>, target: Text, opener: Text? = none, gain: Int = 1 }

pub fn controls() -> List<Control> {
  later = moves_for(17, journeys: 3)
  [
    Control { moves: [], target: "Fly to Hollow Fen" },
    Control { moves: [], target: marker(hollow_fen) },
    Control { moves: summer[..summer.size - 1], target: marker(hollow_fen) },
    Control { moves: summer, target: "Fly to Hollow Fen" },
    Control { moves: summer, target: marker(hollow_fen) },
    Control { moves: led_game[..led_game.size - 1], target: "Fly to Winter Bay" },
    Control { moves: led_game, target: "Restore Fox Bog" },
    Control { moves: led_game, target: "Watch them fly north" },
    Control { moves: led_game + [:restore(sorrel_flats)], target: "Undo", gain: -1 },
    Control {
      moves: later,
      opener: "Call them back to an old stop",
      target: "Call them back to Pilgrim Oak",
    },
    Control { moves: later + [:call(pilgrim_oak)], target: "Undo the call", gain: -1 },
    Control { moves: [], opener: "New flock", target: "Hatch the eggs", gain: 0 },
    Control { moves: later, opener: "New flock", target: "Hatch the eggs", gain: -later.size },
  ]
}

pub fn Control.open(self, tab: BrowserTab) {
  if @opener is some(opener) { tab.click(opener) }
}

pub fn Control.press(self, tab: BrowserTab) {
  @open(tab)
  tab.click(@target)
}
