// Which page of the notebook is open, and what's picked out on it. The map follows along.
import ./playback
import ./rules/crane { Crane }
import ./rules/flock { leader }
import ./rules/storm { Storm }
import ./session

pub table Section | title: Str {
  journal         | "Journal"
  atlas           | "Atlas"
  flock           | "Flock"
}

pub type Dialog = new_flock | guide

pub var section = Section.journal
pub var dialog: Dialog? = none

var picked_journey: Size? = none
var picked_bird: Size? = none

// The position of the journey that the atlas is open at, which starts as the latest.
pub live plate: Int = min(@picked_journey else Int.max_value(), session.current.journeys.size - 1)

pub live bird: Crane? = session.current.birds().first_where(crane => @picked_bird == crane.band.id)
  else leader(session.current.birds())

// The atlas shows the storm that blew on its journey, and not one that's still to come.
pub live storm: Storm? = if @section == :atlas {
  session.current.journeys.get(@plate)?.plan?.storm()
} else {
  session.current.storm
}

pub fn turn_to(next: Section) {
  playback.skip()
  @section = next
  @picked_journey = none
  @picked_bird = none
}

pub fn open(wanted: Dialog) { @dialog = wanted }
pub fn close() { @dialog = none }

pub fn pick_journey(index: Size) { @picked_journey = index }
pub fn pick_bird(id: Size) { @picked_bird = id }
