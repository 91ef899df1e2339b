// Steps that the page tests share.
import json
import test_tabs { BrowserTab, css, open_blank_tab }
import ./rules/game { Move }
import ./session { Save }

// Opens a saved game on map 17. With reduced motion, each flight is over at once.
pub fn open_game(moves: [Move]) -> BrowserTab {
  tab = open_blank_tab()
  tab.set_reduced_motion(true)
  tab.visit("/")
  tab.store(:local, "cranes", json.encode(Save { moves }))
  tab.reload()
  tab
}

pub fn fly(tab: BrowserTab, places: [Str]) {
  for place in places { tab.click("Fly to {place}") }
}

pub fn read_all(tab: BrowserTab, selector: Str) -> List<Text> { tab.texts(css(selector)) }

// Three picnics at Hollow Fen and two circuits of Cinder Mill.
pub const summer: List<Move> = [:fly_to(2), :fly_to(2), :fly_to(2), :fly_to(3), :fly_to(3)]
