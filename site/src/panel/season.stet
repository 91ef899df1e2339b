// The journal's page for a season in which the cranes will travel alone.
import icons { Icon }
import ../omens
import ../playback
import ../rules/crane { name_of }
import ../rules/flock { sharpest_dispute }
import ../rules/forecast { Offer }
import ../rules/game { Game }
import ../rules/plan { Plan }
import ../saves
import ../session
import ../story
import ../words { km, place_names }
import ./choice { Choice }

pub view SeasonAhead(game: Game, plan: Plan) {
  outlook = session.outlook else return

  <h2>{game.date.title()}</h2>
  <p class="intent">
    {omens.intent(plan, game.land)}
    if story.leaders_missed_stops(game) is some(missed) { " {missed}" }
    if outlook.course.first_where(stop => not plan.path.has(stop)) is some(marsh) {
      " They'll spot {game.land.name(marsh)} from the air, and drop in."
    }
  </p>
  if game.date.season == :spring and game.storm is some(storm) {
    <p class="omen">{omens.foretelling(storm, plan, game.flock, game.land)}</p>
  }
  if omens.response(plan, outlook.course, game.flock, game.land) is some(response) {
    <p class="omen">{response}</p>
  }
  if omens.warning(plan, outlook.course, game.land) is some(warning) {
    <p class="alert danger storm-warning">{warning}</p>
  }
  if sharpest_dispute(game.flock, game.land.marshes()) is some(quarrel) {
    (elder, junior) = (name_of(quarrel.believed.witness), name_of(quarrel.overruled.witness))
    <p class="dispute muted">
      "{junior} remembers {game.land.name(quarrel.place)} as {quarrel.overruled.food.name}, "
      "but the flock believes {elder}, who found it {quarrel.believed.food.name}."
    </p>
  }
  if outlook.hungry_km() > 0 {
    <p class="alert danger hunger-warning">
      "The weakest will fly {km(outlook.hungry_km())} hungry, on the way to "
      "{place_names(outlook.shortfalls.map(shortfall => shortfall.to), game.land)}. Some may not make it."
    </p>
  }
  <Restoration game={game}/>
  <Calls game={game} plan={plan} key={game.date}/>
  <footer class="launch" class.flying={playback.airborne is not none}>
    <button class="primary" disabled={playback.airborne is not none} on.click={session.migrate()}>
      <Icon name={icons.bird}/>
      "Watch them fly {game.date.season.heading}"
    </button>
    if playback.airborne is not none {
      <button autofocus on.click={playback.skip()}>"Skip"</button>
    } else {
      // This keeps Skip's place, so that a late click on it doesn't start the next journey.
      <button disabled>"Skip"</button>
    }
  </footer>
}

view Restoration(game: Game) {
  live shown = min(session.offers.size, 3)

  if game.restorations.get(game.date) is some(marsh) {
    <p class="alert success restored">
      <span>"You restored {game.land.name(marsh)}."</span>
      if playback.airborne is none {
        <button class="small" on.click={saves.undo(:restoration)}>"Undo"</button>
      }
    </p>
  } else if playback.airborne is none {
    <h3>"Restore one marsh, here or on the map"</h3>
    <Offers offers={session.offers[..@shown]} game={game}/>
    <details>
      <summary>"Other marshes"</summary>
      <Offers offers={session.offers[@shown..]} game={game}/>
    </details>
  }
}

view Offers(offers: [Offer], game: Game) {
  <div class="choices">
    for offer in offers {
      <Choice id={offer.place} verb="Restore">
        if offer.relief > 0 {
          <span class="success">"{km(offer.relief)} less hunger"</span>
        } else if offer.relief < 0 {
          <span class="danger">"{km(-offer.relief)} more hunger"</span>
        } else {
          match offer.prospect {
            :planned => "on their route"
            :in_sight => "they'd spot it"
            :remembered => "remembered"
            :unknown => "unknown to them"
            :in_storm => "in the storm"
          }
        }
        // In spring it can still feed them, so the offer says both.
        if game.date.season == :spring
            and game.storm is some(storm)
            and storm.covers(offer.place, game.land) {
          "; " <span class="later">"in the storm this autumn"</span>
        }
      </Choice>
    }
  </div>
}

view Calls(game: Game, plan: Plan) {
  live stops = game.calls()

  if plan.change.called() is some(stop) {
    <p class="alert success called">
      <span>"You called them back to {game.land.name(stop)}."</span>
      if playback.airborne is none {
        <button class="small" aria-label="Undo the call" on.click={saves.undo(:call)}>
          "Undo"
        </button>
      }
    </p>
  } else if playback.airborne is none and not @stops.is_empty() {
    <details class="calls">
      <summary>"Call them back to an old stop"</summary>
      <div class="choices">
        for stop in @stops {
          <Choice id={stop} verb="Call them back to" purpose={:call}/>
        }
      </div>
    </details>
  }
}
