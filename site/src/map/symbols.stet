// The map's symbol for each kind of place, drawn around the origin.
import ../rules/land { Food, Kind, Landmark }

const pond = "M-21 1 C-23 -9 -10 -14 0 -12 S23 -12 22 -1 S12 13 1 12 S-19 11 -21 1z"

pub view Symbol(kind: Kind, food: Food) {
  match kind {
    :home => {
      <circle class="home" r="21"/>
      <path class="star" d="M0 -13 L3.5 -3.5 13 0 3.5 3.5 0 13 -3.5 3.5 -13 0 -3.5 -3.5z"/>
    }
    :marsh => <Marsh food={food}/>
    :landmark(landmark) => <path class="landmark" d={outline(landmark)}/>
  }
}

// The same symbol, to go in a line of text.
pub view InlineSymbol(kind: Kind, food: Food) {
  <svg class="inline" viewBox="-25 -25 50 46" aria-hidden="true">
    <Symbol kind={kind} food={food}/>
  </svg>
}

// The more food a marsh has, the more water and cattails it's drawn with.
view Marsh(food: Food) {
  <g class="marsh food-{food.name}">
    <path class="bed" d={pond}/>
    <path class="cracks" d="M-13 0 l7 -2 5 4 7 -5 7 2 M-6 -2 l1 -6 M-1 2 l1 6"/>
    <path class="pool" d={pond}/>
    for i in 0..Int(food) {
      <g transform="translate({[-9, 0, 9][i]} {[3, -1, 4][i]})">
        <path class="stem" d="M0 0 v-21 M0 0 q1 -7 5 -10"/>
        <path class="cattail" d="M0 -12 v-6"/>
      </g>
    }
  </g>
}

table outline(landmark: Landmark) -> Str {
  :steeple  => "M-11 11 V-7 l5 -14 5 14 V-1 H9 l4 5 v7z M-6 -3 v3 M-1 -1 v12"
  :windmill => "M-7 11 L-3 -7 h6 L7 11z M-12 -19 L12 3 l2 -4 L-14 -15z M12 -19 L-12 3 l-2 -4 L14 -15z"
  :tower    => "M-9 -4 v-10 l9 -6 9 6 v10z M-6 -4 L-9 12 M6 -4 L9 12 M-6 -2 L8 9 M6 -2 L-8 9"
  :butte    => "M-18 10 L-10 1 -8 -12 H3 l1 5 h5 l1 8 8 9z M-3 -8 v9 M4 -2 v6"
  :oak      => "M-2 12 V3 C-17 5 -17 -10 -8 -11 C-7 -21 7 -21 8 -11 C17 -10 17 5 2 3 v9z"
}
