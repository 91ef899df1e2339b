// Explains the rules.
import widgets/dialog
import ../map/symbols { InlineSymbol }
import ../notebook
import ../rules/crane { chick_endurance }
import ../rules/land { Food }
import ../rules/storm { storm_km }

pub view Guide() {
  <dialog.Dialog aria-label="How cranes learn" class="guide" on.close={notebook.close()}>
    <h2 tabindex="-1" autofocus>"How cranes learn"</h2>
    <p>
      <b>"A crane knows only the places where it has landed. "</b>
      "A chick that rides in the van, or strays for a night, misses that stop."
    </p>
    <p>
      <b>"The most experienced bird leads. "</b>
      "That's the one that has made the most stops. It retraces its last journey, with one change at most, "
      "and only through places that someone in the flock remembers. If birds disagree about a marsh, the most experienced is believed, right or wrong."
    </p>
    <p>
      <b>"What a bird knows is lost with it. "</b>
      "The rest leave out any stop that none of them remembers. If none remembers the home that they're bound for, they go no further."
    </p>
    <p>
      <b>"You can tempt them. "</b>
      "If a marsh in the pale band along their route is rich, and that's news to them, they'll drop in. "
      "They do so once a journey at most, and it's how to show them a straighter way."
    </p>
    <p>
      <b>"You can call them back. "</b>
      "Once a season, as well as restoring a marsh, you can send them by one of your old stops, so long as one of them still remembers it. "
      "That takes the place of the leader's own change, and lasts for one journey. Afterwards they may keep the stop, or cut it again."
    </p>
    <p>
      <b>"Storms blow in the autumns of years 5, 7 and 9. "</b>
      "Each is foretold in spring, and reaches {storm_km.to_fixed(0)} km from its center. "
      "A way round joins the start of the first leg that touches the storm to the end of the last. "
      "They leave and rejoin their plan only at those places, and the journal names the two if they know no way between them. "
      "The flock goes round if it can keep clear by at most two places that someone remembers and that aren't on the rest of the plan, so use the spring to show them a marsh to one side. "
      "Otherwise they skip the stops in the storm and fly through, and each bird has one chance in three of dying on a leg that touches it. "
      "No bird strays on that journey, and no marsh tempts them into the storm."
    </p>
    <p>
      <b>"Marshes keep drying out. "</b>
      "A wild chick flies {chick_endurance} km on a full stomach. Hungry birds give up or die, bobcats hunt dry ground, "
      "and a well fed spring brings more chicks. A meal is worth:"
    </p>
    <ul>
      for food in Food.all {
        <li>
          <InlineSymbol kind={:marsh} food={food}/> <b>{food.name}</b> <small>"{food.km} km"</small>
        </li>
      }
    </ul>
    <footer>
      <button class="primary" on.click={notebook.close()}>"Back to the cranes"</button>
    </footer>
  </dialog.Dialog>
}
