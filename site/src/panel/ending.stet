// How the story came out, and the hopes that it's measured by.
import icons { Icon }
import ../notebook
import ../rules/flock { is_remembered }
import ../rules/game { Game }
import ../rules/hopes { Hope }
import ../rules/land { stopovers }
import ../rules/tradition { taught }
import ../words { km }

pub view Ending(game: Game) {
  if game.flock.is_empty() {
    <h2>"The sky is empty"</h2>
    <p>
      "No crane is left to fly the route. Another flock might fare better with richer marshes, closer together."
    </p>
  } else {
    <h2>"They know the way"</h2>
    <p class="epilogue">{epilogue(game)}</p>
  }
  <Hopes game={game}/>
  <div class="row">
    <button class="primary" on.click={notebook.turn_to(:atlas)}>"Open the atlas"</button>
    <button on.click={notebook.open(:new_flock)}>"Raise another flock"</button>
  </div>
}

fn epilogue(game: Game) -> Text {
  [led, .., latest] = game.journeys else return ""
  forgotten = taught(led).count(stop => not is_remembered(game.flock, stop))
  "You led eight orphans {km(game.land.length(led.course))}. This autumn "
    + "{game.flock.size.with_noun("crane", "cranes")} that never heard your engine made the crossing in {km(game.land.length(latest.track()))}. "
    + "Of your {stopovers(led.course).size} stops, {forgotten.with_noun("has", "have")} passed out of living memory."
}

pub view Hopes(game: Game) {
  <h3>"Your hopes for ten years"</h3>
  <ul class="hopes">
    for hope in Hope.all {
      met_on = hope.met_on(game.journeys, game.land)
      <li class.met={met_on is not none}>
        <Icon name={if met_on is none { icons.circle_dashed } else { icons.circle_check }}/>
        <span>{hope.title}</span>
        if met_on is some(date) { <small>{date.title()}</small> }
      </li>
    }
  </ul>
}
