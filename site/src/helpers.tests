// Steps that the page tests share.
import json
import test_tabs { BrowserTab, TabStorageArea, css, open_tab, wait }
import ./rules/game { Move }
import ./rules/land { PlaceId }
import ./rules/players { moves_for }
import ./saves { MapNumber, Save }

// This is spelled out again here, so that the tests fail if the page forgets where players' saves
// are.
const save_key = "cranes"

// The page takes this for another tab's write, unless it isn't heard. It used to save in `:local`.
pub fn store_text(
  tab: BrowserTab,
  text: Str?,
  area: TabStorageArea = :unsent,
  is_heard: Bool = true,
) {
  tab.store(area, save_key, text, is_heard: is_heard)
}

pub fn store_save(tab: BrowserTab, save: Save) { store_text(tab, json.encode(save)) }

pub fn stored_text(tab: BrowserTab, area: TabStorageArea = :unsent) -> Text? {
  tab.stored(area, save_key)
}

pub fn stored_save(tab: BrowserTab) -> Save {
  json.decode<Save>(stored_text(tab) else panic("nothing is saved"))
}

// Opens the page in a browser that already has this stored.
pub fn open_with(text: Str?, area: TabStorageArea = :unsent) -> BrowserTab {
  tab = open_tab("/")
  tab.set_frame_rate(5)
  store_text(tab, text, area: area, is_heard: false)
  tab.reload()
  tab
}

pub fn open_game(moves: [Move], seed: MapNumber = 17) -> BrowserTab {
  open_with(json.encode(Save(seed, moves)))
}

// Opens map 17 after this many journeys, of which the first is the led game's.
pub fn open_after(journeys: Int, tend: Bool = false) -> BrowserTab {
  open_game(moves_for(17, journeys: journeys, tend: tend))
}

pub fn fly(tab: BrowserTab, places: [Str]) {
  for place in places {
    tab.click("Fly to {place}")
    wait(3s)
  }
}

pub fn read_all(tab: BrowserTab, selector: Str) -> List<Text> { tab.texts(css(selector)) }

// A place on the map, to click.
pub fn marker(place: PlaceId) -> Text { css("#place-{place}") }
