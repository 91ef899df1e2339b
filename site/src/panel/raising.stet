// The journal's pages for the first year, while the player is still the cranes' parent.
import ../rules/escort { Escort }
import ../rules/land { Land, PlaceId, coast }
import ../rules/school { School, full_trust, lesson_at, practice_flights }
import ../session
import ../words { names }
import ./choice { Choice }

pub view Practice(school: School, land: Land) {
  <h2>"Practice flight {school.outings.size + 1} of {practice_flights}"</h2>
  <p>
    "Eight orphaned chicks think that your ultralight is their mother. They have never migrated, "
    "and nobody else can show them how. Train them now, then lead them south just once."
  </p>
  <div class="gauges">
    <Gauge
      label="Range"
      figure="{school.training.range} km"
      value={school.training.range}
      most={215}
    >
      "The longest leg that you can lead."
    </Gauge>
    <Gauge
      label="Trust"
      figure="{school.training.trust} of {full_trust}"
      value={school.training.trust}
      most={full_trust}
    >
      "A chick will refuse {school.training.balk_percent()}% of legs."
    </Gauge>
  </div>
  <h3>"Where to? Pick here or on the map"</h3>
  <div class="choices" tabindex="-1">
    for id in session.choices {
      lesson = lesson_at(land, id)
      <Choice id={id} verb="Fly to">
        if lesson.trust > 0 { "+{lesson.trust} trust, " }
        "+{lesson.range} km range"
      </Choice>
    }
  </div>
}

pub view Leading(escort: Escort, land: Land) {
  live reserve = escort.trips.map(trip => trip.reserve).min() else 0
  live endurance = escort.trips.map(trip => trip.departed.endurance()).max() else 0
  live passengers = escort.passengers()
  live keeping_up = escort.trips.count(trip => trip.crane.route == escort.course)

  <h2>"Lead them to Winter Bay"</h2>
  <p>
    "You only fly this once, and the ultralight can't cross the mountains or the lake. "
    "Feed them often, because in spring they'll retrace these stops alone."
  </p>
  <div class="gauges">
    <Gauge label="Energy" figure="{@reserve} km" value={@reserve} most={@endurance}>
      "What the hungriest chick has left."
    </Gauge>
    <Gauge
      label="Keeping up"
      figure="{@keeping_up} of {escort.trips.size}"
      value={@keeping_up}
      most={escort.trips.size}
    >
      "Chicks that have seen every stop."
    </Gauge>
  </div>
  <h3>"Leg {escort.course.size}, from {land.name(escort.here())}"</h3>
  <div class="choices" tabindex="-1">
    for id in session.choices { <Leg escort={escort} to={id} land={land}/> }
  </div>
  if not @passengers.is_empty() {
    <p class="alert warning" role="status">
      "{names(@passengers)} went by van, and missed this stop."
    </p>
  }
}

view Leg(escort: Escort, to: PlaceId, land: Land) {
  live hungry = escort.too_hungry_for(to, land)

  <Choice id={to} verb="Fly to">
    if @hungry > 0 and to != coast { <span class="danger">"{@hungry} too hungry for "</span> }
    "{land.km(escort.here(), to)} km"
  </Choice>
}

view Gauge(label: Str, figure: Str, value: Int, most: Int, children: view()) {
  <div class="gauge">
    <span>{label}</span>
    <b>{figure}</b>
    <progress aria-label={label} value={value} max={most}></progress>
    <small>children()</small>
  </div>
}
