// A picture of the whole flock, standing in the shallows. There's one figure for each living bird.
import ../playback
import ../rules/crane { Crane }
import ../rules/game { Game }
import ../rules/land { coast }

const birds_in_a_row = 10

pub view Roost(game: Game) {
  live birds = game.birds()

  <svg
    class="roost"
    class.bay={game.whereabouts() == coast}
    class.away={playback.airborne is not none}
    viewBox="0 0 520 116"
    role="img"
    aria-label="{@birds.size.with_noun("crane", "cranes")} standing in a marsh"
  >
    <Shallows/>
    // The youngest stand in front.
    for i, crane in @birds key crane.band.id {
      <g
        class="figure"
        transform={standing_place(@birds.size - 1 - i, @birds.size)}
        data-tip={crane.name()}
      >
        <Standing crane={crane} is_chick={crane.age(game.date.year) == 0}/>
      </g>
    }
    <path
      class="reeds"
      d="M4 116 {"q0 -22 -5 -34 m8 34 q1 -26 6 -42 m-1 42 ".repeat(3)} M494 116 {"q0 -20 -5 -38 m8 38 q1 -20 6 -30 m-1 30 ".repeat(3)}"
    />
  </svg>
}

fn standing_place(position: Int, count: Int) -> Text {
  (row, column) = (position / birds_in_a_row, position % birds_in_a_row)
  in_row = min(count - row * birds_in_a_row, birds_in_a_row)
  x = 30 + 460 * (2 * column + 1) / (2 * in_row) + position * 37 % 13 - 6 - row % 2 * 20
  y = 110 - row * 10 - position * 5 % 7
  size = 1.0 - 0.17 * F64(row)
  "translate({x} {y}) scale({if position % 3 == 0 { -size } else { size }} {size})"
}

view Shallows() {
  <linearGradient id="dawn" x2="0" y2="1">
    <stop class="zenith" offset="0"/>
    <stop class="horizon" offset=".6"/>
    <stop class="shallows" offset="1"/>
  </linearGradient>
  <rect width="520" height="116" fill="url(#dawn)"/>
  <circle class="sun" cx="404" cy="50" r="19"/>
  <path class="hills" d="M0 72 V52 Q50 38 120 54 T250 52 T390 62 T520 50 V72z"/>
  <path class="shore" d="M0 74 V64 Q90 58 180 67 T360 68 T520 62 V74z"/>
  <path
    class="ripples"
    d="M380 80 h48 m-38 6 h30 m-24 7 h18 M60 86 h40 m70 14 h34 m50 -16 h30 m20 24 h44"
  />
}

// A crane from the side, with its feet at the origin. Some are feeding.
view Standing(crane: Crane, is_chick: Bool) {
  <g class.chick={is_chick}>
    <ellipse class="ripples" rx="12" ry="1.8"/>
    <path class="legs" d="M-2 -28 L-4 -14 -3 0 M2 -28 L2 -14 5 0"/>
    <g
      class="neck"
      class.feeding={crane.band.id % 3 == 1}
      style.animation-delay="{-1700 * (crane.band.id % 11)}ms"
    >
      <path
        class="plumage"
        d="M5 -40 C14 -43 9 -54 11 -64 C12 -71 19 -70 19.5 -65 L15 -62 C13 -54 21 -42 11 -32z"
      />
      <path class="bill" d="M18.5 -67 L30 -63 18 -64z"/>
      <path class="crown" d="M13.5 -68.6 Q18 -70.5 19.8 -65.8 L16.5 -66.4z"/>
    </g>
    <path class="bill" d="M-10 -33 L-23 -23 -8 -27z"/>
    <path
      class="plumage"
      d="M13 -36 C9 -47 -12 -45 -19 -35 Q-24 -31 -22 -25 L-18 -28 -17 -24 -13 -28 C-4 -23 12 -26 13 -36z"
    />
    <path class="wing" d="M6 -37 C3 -30 -7 -29 -15 -32"/>
  </g>
}
