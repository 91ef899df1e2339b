// Generates a country from a seed. A ridge reaches in from one side and a long lake from the other,
// so the ultralight has to fly an S, which leaves the cranes two big corners to cut.
import random { Rng }
import ./crane { chick_endurance }
import ./geometry { Line, Point }
import ./land { Food, Kind, Land, Landmark, Place, PlaceId, coast, nest }

pub const map_size = 1000.0

// Every map can be crossed by an ultralight that has this range.
pub const sure_range = 165

// The nest has a marsh and a landmark this far away, for the first practice flights.
const neighbor_km = 122.0

const least_spacing = 112.0
const barrier_margin = 58.0

pub fn generate(seed: Int) -> Land {
  var rng = random.new(seed)
  loop {
    land = sketch(edit rng)
    if can_cross_fed(land) { return land }
  }
}

// Whether the least trained chicks can be led to the coast without running out of food.
fn can_cross_fed(land: Land) -> Bool {
  var best_reserve = List.filled(land.places.size, -1)
  best_reserve[nest] = chick_endurance
  var frontier: List<PlaceId> = [nest]
  while frontier.pop() is some(from) {
    for to in 0..land.places.size {
      if not land.can_hop(from, to, min(sure_range, best_reserve[from])) { continue }
      reserve = land.food(to).refill(best_reserve[from] - land.km(from, to), chick_endurance)
      if reserve <= best_reserve[to] { continue }
      best_reserve[to] = reserve
      frontier.push(to)
    }
  }

  best_reserve[coast] >= 0
}

fn sketch(edit rng: Rng) -> Land {
  side = if rng.chance(0.5) { 1.0 } else { -1.0 }
  north = Point { x: 500.0 + jitter(edit rng, 70.0), y: 72.0 }
  south = Point { x: 500.0 + jitter(edit rng, 70.0), y: 915.0 }
  var land = Land {
    places: [
      Place { name: "Cradle Marsh", at: north, kind: :home, food: :rich },
      Place { name: "Winter Bay", at: south, kind: :home, food: :rich },
    ],
    ridge: barrier(edit rng, side, 335.0),
    lake: barrier(edit rng, -side, 645.0),
  }

  var words = copy first_words
  rng.shuffle(edit words)
  for i, at in scatter(land, edit rng) {
    is_marsh = i == 0 or (i > 1 and rng.chance(0.68))
    kind: Kind = if is_marsh { :marsh } else { :landmark(Landmark.all[i % Landmark.all.size]) }
    food = if i == 0 { Food.fair } else if is_marsh { first_food(land, at, edit rng) } else { :dry }
    land.places.push(Place { name: "{words[i]} {noun(kind, i)}", at, kind, food })
  }

  land
}

fn jitter(edit rng: Rng, most: F64) -> F64 { (rng.float() * 2.0 - 1.0) * most }

fn barrier(edit rng: Rng, side: F64, y: F64) -> Line {
  Line {
    from: Point { x: 500.0 + side * 540.0, y: y + jitter(edit rng, 60.0) },
    to: Point { x: 500.0 - side * (170.0 + jitter(edit rng, 30.0)), y: y + jitter(edit rng, 20.0) },
  }
}

// Finds well spaced sites for the other places. The first two are the nest's neighbors.
fn scatter(land: Land, edit rng: Rng) -> List<Point> {
  var sites = [-0.9, 0.9].map(x => land.at(nest) + Point { x, y: 0.436 } * neighbor_km)
  for _ in 0..1500 {
    at = Point { x: 500.0 + jitter(edit rng, 425.0), y: 485.0 + jitter(edit rng, 375.0) }
    is_crowded = sites.any(site => site.distance_to(at) < least_spacing)
      or land.places.any(home => home.at.distance_to(at) < least_spacing)
    is_blocked = min(land.ridge.distance_to(at), land.lake.distance_to(at)) < barrier_margin
    if not is_crowded and not is_blocked and sites.size < first_words.size { sites.push(at) }
  }

  sites
}

// The marshes along the straight way south were drained for farms, and are the ones to win back.
fn first_food(land: Land, at: Point, edit rng: Rng) -> Food {
  if land.leg(nest, coast).distance_to(at) < 75.0 { return :dry }
  [Food.thin, :fair, :fair, :rich, :rich][rng.below(5)]
}

fn noun(kind: Kind, index: Size) -> Str {
  match kind {
    :landmark(:steeple) => "Church"
    :landmark(:windmill) => "Mill"
    :landmark(:tower) => "Tower"
    :landmark(:butte) => "Butte"
    :landmark(:oak) => "Oak"
    else => ["Fen", "Slough", "Mere", "Flats", "Bog", "Pools"][index % 6]
  }
}

const first_words: List<Text> = [
  "Alder", "Amber", "Badger", "Bittern", "Bishop's", "Cattail", "Cinder", "Copper", "Crow",
  "Drover's", "Elk", "Fiddler's", "Fox", "Gallows", "Heron", "Hollow", "Kettle", "Lantern", "Lark",
  "Lone", "Mallow", "Mink", "Moon", "Otter", "Pilgrim", "Plover", "Rush", "Salt", "Sedge", "Snipe",
  "Sorrel", "Teal", "Thistle", "Tinker's", "Widow's", "Willow",
]
