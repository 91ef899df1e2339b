// The first summer, when the chicks learn to follow the ultralight.
import ./crane { Crane }
import ./land { Land, PlaceId, nest, stopovers }
import ./survey { sure_range }

pub const practice_flights = 5
pub const full_trust = 5

const first_range = 140

// A meal with you wins the chicks over, and circling a landmark builds their wings.
pub table Lesson | range: Int | trust: Int {
  picnic         | 5          | 1
  circuit        | 15         | 0
}

// However the summer is spent, it leaves enough range to cross the map.
claim every lesson: Lesson { first_range + practice_flights * lesson.range >= sure_range }

pub fn lesson_at(land: Land, place: PlaceId) -> Lesson {
  if land.food(place) == :dry { :circuit } else { :picnic }
}

pub data Training { range: Int = first_range, trust: Int = 0 }

// The chance that a chick refuses to follow on any one leg of the journey.
pub fn Training.balk_percent(self) -> Int { 2 + 5 * (full_trust - @trust) }

pub data School { training: Training = Training {}, outings: List<PlaceId> = [] }

pub fn School.is_over(self) -> Bool { @outings.size >= practice_flights }

pub fn School.choices(self, land: Land) -> List<PlaceId> {
  stopovers(land.ids()).filter(place => land.can_hop(nest, place, @training.range))
}

// Flies out to a place and home again.
pub fn School.practice(edit self, place: PlaceId, edit chicks: List<Crane>, land: Land) {
  claim chicks.size == old chicks.size
  claim every i in 0..chicks.size { chicks[i].has_stopped_at(place, (old chicks)[i], land) }

  lesson = lesson_at(land, place)
  @training.range += lesson.range
  @training.trust += lesson.trust
  @outings.push(place)
  for edit chick in chicks { chick.visit(place, land.food(place)) }
}
