import icons { Icon }
import widgets/tabs
import widgets/toasts
import widgets/tooltips
import ./map/chart { Chart }
import ./notebook
import ./panel/atlas { Atlas }
import ./panel/guide { Guide }
import ./panel/journal { Journal }
import ./panel/new_flock { NewFlock }
import ./panel/roster { Roster }
import ./panel/save_notice { SaveNotice }
import ./playback
import ./rules/game { Game, last_autumn }
import ./saves
import ./session

view Page() {
  if saves.trouble is some(trouble) { <SaveNotice trouble={trouble}/> } else { <Desk/> }
}

view Desk() {
  <main class="desk light" class.watching={playback.airborne is not none}>
    <Chart game={session.current}/>
    <div class="notebook">
      <Masthead game={session.current}/>
      <Sections game={session.current}/>
    </div>
    if notebook.dialog == some(:new_flock) { <NewFlock/> }
    if notebook.dialog == some(:guide) { <Guide/> }
    <toasts.ToastList/>
    <tooltips.Tooltips/>
  </main>
}

view Masthead(game: Game) {
  <header>
    <h1>"Teaching Cranes the Way"</h1>
    <button
      class="ghost icon"
      aria-label="Guide"
      data-tip="How cranes learn"
      on.click={notebook.open(:guide)}
    >
      <Icon name={icons.book_open}/>
    </button>
    <button
      class="ghost icon"
      aria-label="New flock"
      data-tip="New flock"
      on.click={notebook.open(:new_flock)}
    >
      <Icon name={icons.rotate_ccw}/>
    </button>
  </header>
  <p class="standing">
    "Year {game.date.year} of {last_autumn.year} · {game.flock.size.with_noun("crane", "cranes")}"
  </p>
}

view Sections(game: Game) {
  <tabs.Tabs
    id="sections"
    aria-label="Notebook"
    items={notebook.Section.all}
    selected={notebook.section}
    on.select={notebook.turn_to(value)}
  >
    view label(section) { {section.title} }
  </tabs.Tabs>
  <tabs.Panel id="sections" class="page">
    match notebook.section {
      :journal => <Journal game={game}/>
      :atlas => <Atlas game={game}/>
      :flock => <Roster game={game}/>
    }
  </tabs.Panel>
}
