// One bird and what it knows. Other files can't write its memory, so `visit` is the only way to
// learn.
import ./land { Food, Land, PlaceId, nest }

pub const chick_endurance = 360

// What's recorded on the day that a chick is banded. The founders have no parent.
pub data Band {
  id: Size,
  hatch_year: Int,
  lifespan: Int,
  parent: Size? = none,
  generation: Int = 1,
}

pub type Crane {
  pub readonly band: Band,
  // How much there was to eat at each place, when this bird was last there.
  pub readonly memory: Map<PlaceId, Food>,
  // The places where it stopped on its latest journey, in order.
  pub readonly route: List<PlaceId> = [],
  // The number of stops that it has made in its life.
  pub readonly experience: Int = 0,
}
  claim @memory.has(nest)
  claim every place in @route { @memory.has(place) }

pub fn hatch(band: Band) -> Crane {
  // A chick inherits nothing: it knows the nest, and nowhere else.
  claim every place: PlaceId { result.remembers(place) == (place == nest) }
  claim result.experience == 0 and result.band == band

  var memory = Map<PlaceId, Food>()
  memory[nest] = :rich
  Crane { band, memory }
}

pub fn Crane.remembers(self, place: PlaceId) -> Bool { @memory.has(place) }
pub fn Crane.name(self) -> Text { name_of(@band.id) }
pub fn Crane.age(self, year: Int) -> Int { year - @band.hatch_year }
pub fn Crane.is_founder(self) -> Bool { @band.parent is none }

// How far it can fly on a full stomach. Seasoned birds soar better.
pub fn Crane.endurance(self) -> Int { chick_endurance + 8 * min(@experience, 20) }

pub fn Crane.visit(edit self, place: PlaceId, food: Food) {
  claim @memory.get(place) == food
  claim every other: PlaceId {
    other == place or @memory.get(other) == old @memory.get(other)
  }

  claim @route == old @route + [place]
  claim @experience == old @experience + 1 and @band == old @band

  @memory[place] = food
  @route.push(place)
  @experience += 1
}

pub spec fn Crane.is_untaught(self) -> Bool {
  @experience == 0 and (every place: PlaceId { @remembers(place) == (place == nest) })
}

// Whether this is the `earlier` bird after one more stop, with the food that's really there as its
// only new memory.
pub spec fn Crane.has_stopped_at(self, place: PlaceId, earlier: Crane, land: Land) -> Bool {
  @band == earlier.band
    and @route == earlier.route + [place]
    and @experience == earlier.experience + 1
    and @memory.get(place) == land.food(place)
    and (every other: PlaceId {
      other == place or @memory.get(other) == earlier.memory.get(other)
    })
}

// Whether it remembers each stop on its route as that really is.
pub spec fn Crane.recalls_truly(self, land: Land) -> Bool {
  every place in @route { @memory.get(place) == land.food(place) }
}

pub fn Crane.start_new_route(edit self) {
  claim identical(self, Crane { ..old self, route: [] })

  @route = []
}

// Once every name has been used, they come round again with a number.
pub fn name_of(id: Size) -> Text {
  name = names[id % names.size]
  if id < names.size { name } else { "{name} {id / names.size + 1}" }
}

const names: List<Text> = [
  "Ada", "Bram", "Cleo", "Dash", "Effie", "Finn", "Greta", "Hugo", "Iris", "Juno", "Kit", "Lumi",
  "Milo", "Nell", "Otis", "Pip", "Quill", "Rue", "Sol", "Tove", "Uma", "Vesper", "Wynn", "Xan",
  "Yara", "Zeph", "Arlo", "Bea", "Cosmo", "Dot", "Ezra", "Fern", "Gus", "Hazel", "Ivo", "Jem",
  "Kaya", "Leif", "Mabel", "Nico", "Opal", "Percy", "Quinn", "Rosa", "Sami", "Tilly", "Ulf", "Vera",
  "Wilf", "Yuki", "Zara", "Ansel", "Bibi", "Cato", "Dora", "Elio", "Faye", "Gil", "Hattie", "Inka",
]
