// Asks before starting over, and lets the player choose a map.
import widgets/dialog
import ../notebook
import ../saves { MapNumber }
import ../session

pub view NewFlock() {
  var seed: MapNumber? = MapNumber.of(1 + Random.below(9999))

  fn start() {
    saves.start_over(@seed else return)
    notebook.turn_to(:journal)
    notebook.close()
  }

  <dialog.Dialog aria-label="Raise a new flock" on.close={notebook.close()}>
    <form on.submit={start()}>
      <h2>"Raise a new flock"</h2>
      <p>"Your flock on map {session.current.seed} will be lost, and so will its atlas."</p>
      <label>"Map number" <input inputmode="numeric" value={edit @seed}/></label>
      <p class="muted">
        "Any number from 1 to 9999. A friend who types the same one gets the same country."
      </p>
      <footer>
        // The key that opened this may be pressed again, so it has to land on something harmless.
        <button type="button" autofocus on.click={notebook.close()}>"Cancel"</button>
        <button class="primary" disabled={@seed is none}>"Hatch the eggs"</button>
      </footer>
    </form>
  </dialog.Dialog>
}
