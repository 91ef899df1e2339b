// Stands in for the game while what's saved can't be played.
import ../notebook
import ../saves { Trouble }

pub view SaveNotice(trouble: Trouble) {
  fn accept() {
    saves.accept_new_flock(trouble)
    notebook.turn_to(:journal)
    notebook.close()
  }

  <main class="save-notice light">
    <h1>"Teaching Cranes the Way"</h1>
    <div role="alert">
      match trouble {
        :unreadable => {
          <h2>"Your saved game can't be read"</h2>
          <p>"It may have been damaged."</p>
        }
        :other_rules(_) => {
          <h2>"Your game was saved under different rules"</h2>
          <p>"Going on with it under these would give your flock a history that it never had."</p>
        }
      }
    </div>
    <p class="muted">
      "It stays in this browser as it is, until you raise a new flock in its place."
    </p>
    <button class="primary" on.click={accept()}>
      if trouble is :other_rules(map) {
        "Raise a new flock on map {map}"
      } else {
        "Raise a new flock"
      }
    </button>
  </main>
}
