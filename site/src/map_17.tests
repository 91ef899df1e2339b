// The places on map 17, where most page tests play, and the game that they start from.
import ./rules/game { Game, Move }
import ./rules/land { PlaceId, coast }
import ./rules/players { moves_for }

// For a test on any other map.
pub fn place_named(name: Str, map: Int) -> PlaceId {
  Game(map).land.places.find_where(place => place.name == name) else panic("there's no such place")
}

pub const hollow_fen: PlaceId = 2
pub const cinder_mill: PlaceId = 3
pub const moon_mere: PlaceId = 4
pub const pilgrim_oak: PlaceId = 6
pub const bittern_fen: PlaceId = 8
pub const thistle_oak: PlaceId = 11
pub const copper_pools: PlaceId = 13
pub const gallows_slough: PlaceId = 15
pub const lark_mere: PlaceId = 16
pub const sorrel_flats: PlaceId = 17
pub const sedge_pools: PlaceId = 19
pub const teal_fen: PlaceId = 20
pub const cattail_mere: PlaceId = 22
pub const rush_bog: PlaceId = 24
pub const bishops_pools: PlaceId = 25
pub const crow_oak: PlaceId = 26
pub const fox_bog: PlaceId = 30
pub const elk_flats: PlaceId = 35

// Three picnics and two circuits.
pub const summer: List<Move> =
  List.filled(3, Move.fly_to(hollow_fen)) + List.filled(2, Move.fly_to(cinder_mill))

pub const your_stops: List<PlaceId> = [
  hollow_fen, crow_oak, bittern_fen, moon_mere, pilgrim_oak, lark_mere, sorrel_flats, copper_pools,
  teal_fen, thistle_oak, sedge_pools, gallows_slough,
]

// It's the spring of year 2 after these moves.
pub const led_game: List<Move> = summer + (your_stops + [coast]).map(stop => Move.fly_to(stop))

test "the places have these names, and the simple player plays the led game" {
  land = Game(17).land
  others = [cinder_mill, cattail_mere, rush_bog, bishops_pools, fox_bog, elk_flats]
  expect (your_stops + others).map(id => "{land.name(id)}") == [
    "Hollow Fen", "Crow Oak", "Bittern Fen", "Moon Mere", "Pilgrim Oak", "Lark Mere",
    "Sorrel Flats", "Copper Pools", "Teal Fen", "Thistle Oak", "Sedge Pools", "Gallows Slough",
    "Cinder Mill", "Cattail Mere", "Rush Bog", "Bishop's Pools", "Fox Bog", "Elk Flats",
  ]

  expect moves_for(17, journeys: 1) == led_game
}
