import ./map/chart { Chart }
import ./rules/game { Game }

view Page() {
  <main class="desk light"><Chart game={Game(7)}/></main>
}
