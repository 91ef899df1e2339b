// The roll call at the end of a journey.
import ../rules/journey { Journey }
import ../rules/land { Land }
import ../story

pub view Report(journey: Journey, land: Land, news: [Text] = []) {
  live tally = journey.tally()

  <div class="report" role="status">
    <p class="roll">
      <i>{journey.date.title()}</i>
      <span><b>"{@tally.departed}"</b> " set out"</span>
      <span><b>"{@tally.arrived}"</b> " arrived"</span>
      if @tally.stayed > 0 {
        <span class="warning"><b>"{@tally.stayed}"</b> " stayed behind"</span>
      }
      if @tally.died > 0 { <span class="danger"><b>"{@tally.died}"</b> " died"</span> }
    </p>
    <ul>
      for line in story.losses(journey, land) { <li class="danger">{line}</li> }
      for line in story.forgotten(journey, land) { <li>{line}</li> }
      for line in story.van_riders(journey) + story.strays(journey, land) + news { <li>{line}</li> }
    </ul>
  </div>
}
