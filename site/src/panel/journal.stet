// Says where the game stands, and offers the next move.
import ../rules/game { Game }
import ../story
import ./ending { Ending, Hopes }
import ./raising { Leading, Practice }
import ./report { Report }
import ./roost { Roost }
import ./season { SeasonAhead }

pub view Journal(game: Game) {
  <section class="page journal" tabindex="-1">
    <Roost game={game}/>
    if game.journeys.last() is some(journey) {
      <Report journey={journey} land={game.land} news={story.news(game)}/>
    }
    match game.stage {
      :practice(school) => {
        <Practice school={school} land={game.land}/>
        <Hopes game={game}/>
      }
      :leading(escort) => <Leading escort={escort} land={game.land}/>
      :wild(plan) => <SeasonAhead game={game} plan={plan}/>
      :over => <Ending game={game}/>
    }
  </section>
}
