// The map's key. It's under the map and not on it, so that it stays readable at any size.
import ../notebook
import ../rules/game { Game }
import ../session

table Mark | label: Str {
  reach    | "their range"
  yours    | "your way"
  faded    | "your way"
  expected | "their way"
  flown    | "their way"
  recalled | "this bird's way"
  worn     | "earlier ways"
  sight    | "in sight"
  hunger   | "hunger"
  storm    | "storm"
}

pub view Legend(game: Game) {
  live lines: List<Mark> = match notebook.section {
    :flock if notebook.bird is some(bird) => if game.stage is :practice(_) or bird.route.size < 2 {
      []
    } else {
      [:recalled]
    }
    :atlas => history_marks(notebook.plate)
    else => outlook_marks(game)
  }

  <ul class="legend" aria-label="The map's key">
    for mark in @lines { <Entry mark={mark}/> }
    if notebook.storm is not none { <Entry mark={:storm}/> }
  </ul>
}

view Entry(mark: Mark) {
  <li><i class="key-{mark.name}"></i>{mark.label}</li>
}

// These two list what `Outlook` and `History` draw, in routes.stet.
fn outlook_marks(game: Game) -> List<Mark> {
  match game.stage {
    :practice(_) => [:reach]
    :leading(escort) => if escort.course.size < 2 { [:reach] } else { [:reach, :yours] }
    :wild(_) if session.outlook is some(outlook) and outlook.hungry_km() > 0 => [
      :faded, :expected, :sight, :hunger,
    ]
    :wild(_) => [:faded, :expected, :sight]
    :over => history_marks(game.journeys.size - 1)
  }
}

table history_marks(plate: Int) -> List<Mark> {
  -1   => []
  0    => [:yours]
  1    => [:faded, :flown]
  else => [:faded, :flown, :worn]
}
