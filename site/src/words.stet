// Phrases that several parts of the page share.
import ./rules/crane { Crane }
import ./rules/land { Land, Place, PlaceId }

pub fn describe(place: Place) -> Text {
  match place.kind {
    :home => "home"
    :marsh => "{place.food.name} marsh"
    :landmark(_) => "landmark"
  }
}

pub fn km(distance: Int) -> Text { "{distance.with_commas()} km" }

pub fn listed(items: [Text]) -> Text {
  if items.size < 2 { return items.join("") }
  "{items[..items.size - 1].join(", ")} and {items[items.size - 1]}"
}

pub fn names(cranes: [Crane]) -> Text { listed(cranes.map(crane => crane.name())) }

pub fn place_names(places: [PlaceId], land: Land) -> Text {
  listed(places.map(id => land.name(id)))
}

expect listed(["Ada"]) == "Ada"
expect listed(["Ada", "Bram", "Cleo"]) == "Ada, Bram and Cleo"
