// Steps that the page tests share.
import json
import test_tabs { BrowserTab, css, open_tab, wait }
import ./rules/game { Move }
import ./rules/land { PlaceId }
import ./rules/players { moves_for }
import ./saves { MapNumber, Save }

pub fn open_game(moves: [Move], seed: MapNumber = 17) -> BrowserTab {
  tab = open_tab("/")
  tab.set_frame_rate(5)
  tab.store(:unsent, "cranes", json.encode(Save(seed, moves)))
  tab.reload()
  tab
}

pub fn fly(tab: BrowserTab, places: [Str]) {
  for place in places {
    tab.click("Fly to {place}")
    wait(3s)
  }
}

pub fn read_all(tab: BrowserTab, selector: Str) -> List<Text> { tab.texts(css(selector)) }

// A place on the map, to click.
pub fn marker(place: PlaceId) -> Text { css("#place-{place}") }

// Opens map 17 after this many journeys, of which the first is the led game's.
pub fn open_after(journeys: Int, tend: Bool = false) -> BrowserTab {
  open_game(moves_for(17, journeys: journeys, tend: tend))
}
