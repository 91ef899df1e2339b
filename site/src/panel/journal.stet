// Says where the game stands, and offers the next move.
import ../rules/game { Game }
import ./raising { Leading, Practice }
import ./season { SeasonAhead }

pub view Journal(game: Game) {
  <section class="page journal" tabindex="-1">
    match game.stage {
      :practice(school) => <Practice school={school} land={game.land}/>
      :leading(escort) => <Leading escort={escort} land={game.land}/>
      :wild(plan) => <SeasonAhead game={game} plan={plan}/>
      :over => <h2>"The end"</h2>
    }
  </section>
}
