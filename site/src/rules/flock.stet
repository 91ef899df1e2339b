// What a flock knows between its members, and whose word it takes when they disagree.
import ./crane { Crane }
import ./land { Food, PlaceId }

// Whether the bird at one position has to give way to the bird at another. Of equals, the one
// that's listed first wins, which is the eldest.
pub spec fn defers_to(flock: [Crane], junior: Int, senior: Int) -> Bool {
  require 0 <= junior < flock.size and 0 <= senior < flock.size

  flock[junior].experience < flock[senior].experience
    or (flock[junior].experience == flock[senior].experience and senior <= junior)
}

pub fn leader(flock: [Crane]) -> Crane? {
  claim (result is none) == flock.is_empty()
  claim if result is some(chosen) {
    any i, elder in flock {
      identical(elder, chosen) and (every j in 0..flock.size { defers_to(flock, j, i) })
    }
  }

  flock[try most_experienced(flock, _ => true)]
}

pub fn least_endurance(flock: [Crane]) -> Int { flock.map(crane => crane.endurance()).min() else 0 }

pub fn is_remembered(flock: [Crane], place: PlaceId) -> Bool {
  flock.any(crane => crane.remembers(place))
}

// One bird's word on what there is to eat at a place.
pub data Account { witness: Size, food: Food }

// What the flock believes about a place, or none if no member has been there.
pub fn belief(flock: [Crane], place: PlaceId) -> Account? {
  claim (result is none) == (every crane in flock { not crane.remembers(place) })
  claim if result is some(account) {
    any i, elder in flock {
      elder.band.id == account.witness
        and elder.memory.get(place) == account.food
        and (every j, crane in flock {
          if crane.remembers(place) { defers_to(flock, j, i) }
        })
    }
  }

  elder = flock[try most_experienced(flock, crane => crane.remembers(place))]
  Account { witness: elder.band.id, food: try elder.memory.get(place) }
}

pub data Dispute { place: PlaceId, believed: Account, overruled: Account }

fn Dispute.gap(self) -> Int { (@believed.food.km - @overruled.food.km).abs() }

pub fn sharpest_dispute(flock: [Crane], places: [PlaceId]) -> Dispute? {
  places.filter_map(place => dispute(flock, place)).max_by(quarrel => quarrel.gap())
}

// Finds the bird whose memory of a place is furthest from what the flock believes.
fn dispute(flock: [Crane], place: PlaceId) -> Dispute? {
  believed = try belief(flock, place)
  quarrels = flock.filter_map(crane => {
    overruled = Account { witness: crane.band.id, food: try crane.memory.get(place) }
    Dispute { place, believed, overruled }
  })

  quarrels.filter(quarrel => quarrel.gap() > 0).max_by(quarrel => quarrel.gap())
}

fn most_experienced(flock: [Crane], counts: fn(Crane) -> Bool) -> Size? {
  var best: Size? = none
  for i, crane in flock {
    if not counts(crane) { continue }
    if best is some(rival) and flock[rival].experience >= crane.experience { continue }
    best = i
  }

  best
}
