// The living flock. Picking a bird shows the map as that bird remembers it.
import fields
import extra/data_table
import ../notebook
import ../rules/crane { Crane, name_of }
import ../rules/flock { leader }
import ../rules/game { Game }

data Row { id: Size, name: Text, age: Int, experience: Int, places: Int }
pub Row is fields.Fields

fn row_of(crane: Crane, year: Int) -> Row {
  Row {
    id: crane.band.id,
    name: crane.name(),
    age: crane.age(year),
    experience: crane.experience,
    places: crane.memory.size,
  }
}

pub view Roster(game: Game) {
  // The name has no width, so that it takes up any spare room. Otherwise the last column would.
  live columns = [
    data_table.column("name", "Name"),
    data_table.column("age", "Age", width: 70, numeric: true),
    data_table.column("experience", "Stops", width: 80, numeric: true),
    data_table.column("places", "Places", width: 70, numeric: true),
  ]
  live rows = game.birds().map(crane => row_of(crane, game.date.year))
  live table =
    data_table.table(@rows, row => row.name, @columns, default_sort: "-experience", is_paged: false)
  live leader_id = leader(game.birds())?.band.id

  <section class="page">
    if notebook.bird is some(bird) { <Profile bird={bird} game={game}/> }
    <data_table.Table
      table={@table}
      label="The flock"
      cards={false}
      empty="No cranes are left."
      class="roster"
    >
      view cell(row, field) {
        if field == "name" {
          <button
            class="link"
            aria-pressed={notebook.bird?.band.id == row.id}
            on.click={notebook.pick_bird(row.id)}
          >
            {row.name}
          </button>
          if @leader_id == row.id { " " <span class="badge primary">"leader"</span> }
        } else {
          "{@table.cell_text(row, field)}"
        }
      }
    </data_table.Table>
  </section>
}

view Profile(bird: Crane, game: Game) {
  live stale = bird.memory.count((place, food) => game.land.food(place) != food)

  <div class="profile">
    <h2>{bird.name()}</h2>
    <p>
      if bird.band.parent is some(parent) {
        "Hatched to {name_of(parent)} in year {bird.band.hatch_year}, in generation {bird.band.generation}. "
      } else {
        "Raised by you. "
      }
      "Can fly {bird.endurance()} km on a full stomach."
    </p>
    <p class="muted">
      "The map shows the {bird.memory.size.with_noun("place", "places")} that {bird.name()} has seen, as they were then."
      if @stale > 0 {
        " Of those, {@stale.with_noun("has", "have")} changed since."
      }
    </p>
  </div>
}
