// Every journey so far, with the player's detours fading out of them.
import ../map/paths { moved_to, through, xy }
import ../notebook
import ../rules/game { Game }
import ../rules/journey { Journey }
import ../rules/land { Land, stopovers }
import ../rules/storm { storm_km }
import ../rules/tradition { inherited, taught, threads }
import ../words { km }
import ./ending { Hopes }
import ./report { Report }

pub view Atlas(game: Game) {
  <section class="page">
    if game.journeys.get(notebook.plate) is some(open) {
      <p class="comparison">{comparison(open, game.journeys[0], game.land)}</p>
      <div class="plates">
        for i, journey in game.journeys key i {
          <Plate index={i} journey={journey} led={game.journeys[0]} land={game.land}/>
        }
      </div>
      <h3>
        "Stops, journey by journey: "
        <span class="yours">"yours"</span>
        " and "
        <span class="theirs">"their own"</span>
      </h3>
      <Weave game={game}/>
      <Report journey={open} land={game.land}/>
    } else {
      <p class="empty">"The atlas is blank. Its first plate will be the journey that you lead."</p>
    }
    <Hopes game={game}/>
  </section>
}

fn comparison(journey: Journey, led: Journey, land: Land) -> Text {
  track = journey.track()
  (length, led_length) = (land.length(track), land.length(led.course))
  yours = stopovers(led.course).size
  if journey.was_led() {
    learned = taught(led).size
    out_of = if learned < yours { " of your {yours}" } else { "" }
    return "You led them {km(length)}, and taught them {learned}{out_of} stops."
  }

  if journey.tally().arrived == 0 {
    [_, .., furthest] = track else return "None of them finished the first leg."
    return "None of them arrived. The furthest that any got was {land.name(furthest)}, after {km(length)}."
  }

  difference = if length == led_length {
    "just as far as you"
  } else {
    "{km((length - led_length).abs())} {if length < led_length { "less" } else { "more" }} than you"
  }

  "They flew {km(length)}, {difference}, and kept {inherited(journey, led).size} of your {yours} stops."
}

view Plate(index: Size, journey: Journey, led: Journey, land: Land) {
  live track = journey.track()

  <button
    class="plain plate"
    aria-label={journey.date.title()}
    aria-pressed={notebook.plate == index}
    on.click={notebook.pick_journey(index)}
  >
    <svg
      viewBox="0 0 1000 1000"
      class={if journey.date.season == :spring { "spring" } else { "autumn" }}
      aria-hidden="true"
    >
      <polyline class="ridge" points="{xy(land.ridge.from)} {xy(land.ridge.to)}"/>
      <polyline class="lake" points="{xy(land.lake.from)} {xy(land.lake.to)}"/>
      if journey.plan?.storm() is some(storm) {
        <circle class="storm" transform={moved_to(storm.center)} r={storm_km}/>
      }
      <polyline class="taught" points={through(led.course, land)}/>
      <polyline class="flown" class.yours={journey.was_led()} points={through(@track, land)}/>
      for stop in stopovers(@track) {
        <circle
          class.yours={led.course.has(stop)}
          cx={land.at(stop).x}
          cy={land.at(stop).y}
          r="36"
        />
      }
    </svg>
    <small>"{journey.date.season.title} {journey.date.year}"</small>
    <small class="length">{km(land.length(@track))}</small>
  </button>
}

// A row for each place and a column for each journey, so a stop that's dropped is a thread that
// ends.
view Weave(game: Game) {
  <ul class="weave">
    for thread in threads(game.journeys, game.land) {
      <li class.yours={thread.is_yours}>
        <span>{game.land.name(thread.place)}</span>
        <div
          role="img"
          aria-label="A stop on {thread.visits.count(it => it).with_noun("journey", "journeys")}"
        >
          for i, is_visited in thread.visits key i {
            <i class.visited={is_visited} class.current={notebook.plate == i}></i>
          }
        </div>
      </li>
    }
  </ul>
}
