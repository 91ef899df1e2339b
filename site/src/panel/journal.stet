// Says where the game stands, and offers the next move.
import ../rules/game { Game }
import ./raising { Leading, Practice }

pub view Journal(game: Game) {
  <section class="page journal" tabindex="-1">
    match game.stage {
      :practice(school) => <Practice school={school} land={game.land}/>
      :leading(escort) => <Leading escort={escort} land={game.land}/>
      else => <h2>"They're on their own now"</h2>
    }
  </section>
}
