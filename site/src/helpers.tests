// Steps that the page tests share.
import json
import test_tabs { BrowserTab, css, open_tab, wait }
import ./rules/game { Move }
import ./rules/players { moves_for }
import ./session { MapNumber, Save }

pub fn open_game(moves: [Move], seed: MapNumber = 17) -> BrowserTab {
  tab = open_tab("/")
  tab.set_frame_rate(5)
  tab.store(:unsent, "cranes", json.encode(Save(seed, moves)))
  tab.reload()
  tab
}

pub fn fly(tab: BrowserTab, places: [Str]) {
  for place in places {
    tab.click("Fly to {place}")
    wait(3s)
  }
}

pub fn read_all(tab: BrowserTab, selector: Str) -> List<Text> { tab.texts(css(selector)) }

// Three picnics at Hollow Fen and two circuits of Cinder Mill.
pub const summer: List<Move> = [:fly_to(2), :fly_to(2), :fly_to(2), :fly_to(3), :fly_to(3)]

// Opens the game of a simple player, who led the flock by Hollow Fen, Crow Oak, Bittern Fen, Moon
// Mere, Pilgrim Oak, Lark Mere, Sorrel Flats, Copper Pools, Teal Fen, Thistle Oak, Sedge Pools and
// Gallows Slough.
pub fn open_after(journeys: Int, tend: Bool = false) -> BrowserTab {
  open_game(moves_for(17, journeys: journeys, tend: tend))
}
