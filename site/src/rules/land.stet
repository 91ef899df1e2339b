// The country as it really is. What the cranes believe about it is in crane.stet.
import ./geometry { Line, Point }

// A place's position in `Land.places`.
pub type PlaceId = Int

pub const nest: PlaceId = 0
pub const coast: PlaceId = 1

// A meal is measured by how far a crane can fly on it.
pub table Food | km: Size | worse: Food | better: Food {
  dry          | 0        | :dry        | :thin
  thin         | 110      | :dry        | :fair
  fair         | 220      | :thin       | :rich
  rich         | 380      | :fair       | :rich
}

// A bird's reserve after this meal. A debt from flying hungry isn't carried over.
pub fn Food.refill(self, reserve: Int, endurance: Int) -> Int {
  min(max(reserve, 0) + @km, endurance)
}

pub type Landmark = steeple | windmill | tower | butte | oak
pub type Kind = home | marsh | landmark(Landmark)

pub data Place { name: Text, at: Point, kind: Kind, food: Food = :dry }

// An ultralight can cross neither the ridge nor the lake, but cranes on their own soar over both.
pub data Land { places: List<Place>, ridge: Line, lake: Line }

pub fn Land.ids(self) -> List<PlaceId> { List.filled_by(@places.size, id => id) }
pub fn Land.name(self, id: PlaceId) -> Str { @places[id].name }
pub fn Land.food(self, id: PlaceId) -> Food { @places[id].food }
pub fn Land.at(self, id: PlaceId) -> Point { @places[id].at }

pub fn Land.is_marsh(self, id: PlaceId) -> Bool {
  0 <= id < @places.size and @places[id].kind == :marsh
}

pub fn Land.marshes(self) -> List<PlaceId> { @ids().filter(id => @is_marsh(id)) }

pub fn Land.leg(self, from: PlaceId, to: PlaceId) -> Line { Line { from: @at(from), to: @at(to) } }

pub fn Land.km(self, from: PlaceId, to: PlaceId) -> Int {
  @at(from).distance_to(@at(to)).round().to_int() else panic("a place is off the map")
}

pub fn Land.length(self, path: [PlaceId]) -> Int { legs(path).sum(((from, to)) => @km(from, to)) }

// Whether the ultralight can fly straight from one place to another.
pub fn Land.can_hop(self, from: PlaceId, to: PlaceId, range: Int) -> Bool {
  leg = @leg(from, to)
  from != to and @km(from, to) <= range and not leg.crosses(@ridge) and not leg.crosses(@lake)
}

// The places from which the ultralight can get to the coast without landing at an avoided one.
pub fn Land.linked_to_coast(self, range: Int, avoided: [PlaceId]) -> Set<PlaceId> {
  claim every place in avoided { place == coast or not result.has(place) }

  var linked = Set.of([coast])
  var frontier: List<PlaceId> = [coast]
  while frontier.pop() is some(from) {
    for to in 0..@places.size {
      if linked.has(to) or avoided.has(to) or not @can_hop(from, to, range) { continue }
      linked.add(to)
      frontier.push(to)
    }
  }

  linked
}

// Each place on a path, paired with the next.
pub fn legs(path: [PlaceId]) -> List<(PlaceId, PlaceId)> {
  List.filled_by(max(path.size - 1, 0), i => (path[i], path[i + 1]))
}

// The places on a path, other than the two homes.
pub fn stopovers(path: [PlaceId]) -> List<PlaceId> { path.filter(id => id != nest and id != coast) }
