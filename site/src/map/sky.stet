// Everything that moves over the map. It's a layer of its own, so the ground isn't repainted.
import ../playback
import ../rules/game { Game }
import ../rules/land { Land, nest }
import ./flight { Flight, Flyer, Pose, leg_at, pose }
import ./paths { moved_to, through, xy }

pub view Sky(game: Game) {
  <svg class="sky" viewBox="0 0 1000 1000" aria-hidden="true">
    if playback.airborne is some(flight) {
      <Formation flight={flight} land={game.land}/>
    } else {
      <Circling game={game}/>
    }
  </svg>
}

fn placed(at: Pose) -> Text {
  "{moved_to(at.at)} rotate({at.heading.degrees().to_fixed(0)})"
}

view Formation(flight: Flight, land: Land) {
  live front = pose(flight.course, playback.progress, land)
  live leg = leg_at(playback.progress, flight.course)

  <polyline
    class="trail"
    class.led={flight.has_pilot}
    points="{through(flight.course[..@leg + 1], land)} {xy(@front.at)}"
  />
  if flight.has_van {
    <g transform={moved_to(@front.in_formation(22).at)}><Van/></g>
  }
  for i, flyer in flight.flyers {
    <Follower flyer={flyer} slot={if flight.has_pilot { i + 3 } else { i }} land={land}/>
  }
  if flight.has_pilot { <g transform={placed(@front)}><Ultralight/></g> }
}

view Follower(flyer: Flyer, slot: Size, land: Land) {
  live last = flyer.stops.size - 1

  if flyer.fate == :arrived or playback.progress < F64(@last) {
    <g
      transform={placed(pose(flyer.stops, playback.progress, land).in_formation(slot).on_the_map())}
    >
      <Bird id={flyer.id} is_chick={flyer.is_chick}/>
    </g>
  } else {
    <g transform="{moved_to(land.at(flyer.stops[@last]))} rotate({slot * 47}) translate(24 0)">
      <path class="feather" d="M0 0 H8 C12 -7 22 -6 28 0 C22 6 12 7 8 0 H24"/>
    </g>
  }
}

// Between flights, a few of the birds wheel over wherever the flock is staying. They keep to the
// side that's away from its name, which is above the nest and below any other place.
view Circling(game: Game) {
  live shown = min(game.flock.size, 8)

  <g transform={moved_to(game.land.at(game.whereabouts()))}>
    <g transform="translate(0 {if game.whereabouts() == nest { 31 } else { -31 }})">
      <g class="wheel">
        for i in 0..@shown {
          crane = game.flock[i * game.flock.size / @shown]
          <g transform="rotate({i * 42}) translate(0 {-32 - i % 2 * 5}) scale(.7)">
            <Bird id={crane.band.id} is_chick={crane.age(game.date.year) == 0}/>
          </g>
        }
      </g>
    </g>
  </g>
}

// The bird and the ultralight are seen from above, flying to the right.
view Bird(id: Size, is_chick: Bool) {
  <g class="bird" class.chick={is_chick} transform="scale(.8)">
    <path class="legs" d="M-6 0 H-18 M13 0 H20"/>
    <g class="wings" style.animation-delay="{-130 * (id % 7)}ms">
      <path class="plumage" d="M3 0 Q8 -9 -1 -21 L-4 -17 Q-2 -9 -4 0 Q-2 9 -4 17 L-1 21 Q8 9 3 0z"/>
      <path class="tips" d="M2.6 -16 L-3 -24 -5 -19 -3.4 -15z M2.6 16 L-3 24 -5 19 -3.4 15z"/>
    </g>
    <path class="plumage" d="M-10 0 Q-1 -5.5 6 -1.2 H14 V1.2 H6 Q-1 5.5 -10 0z"/>
    <circle class="crown" cx="14.5" r="1.9"/>
  </g>
}

view Ultralight() {
  <path class="hull" d="M-14 -9 v18 M-14 0 h4 M-10 -4 H14 a8 4 0 0 1 0 8 H-10z"/>
  <path class="sail" d="M13 0 L-5 -31 -11 -30 -5 0 -11 30 -5 31z M13 0 H-5"/>
}

view Van() {
  <g class="van">
    <path class="hull" d="M-16 6 V-10 H8 l8 8 v8z M4 -7 v5 h9"/>
    <circle class="tips" cx="-9" cy="7" r="3.5"/>
    <circle class="tips" cx="9" cy="7" r="3.5"/>
  </g>
}
