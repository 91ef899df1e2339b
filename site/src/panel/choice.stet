// The places that can be picked from the journal.
import ../map/symbols { InlineSymbol }
import ../pointer
import ../rules/land { Place, PlaceId }
import ../session
import ../words { describe }

// A place that can be picked on the map too. The children say what picking it would do.
pub view Choice(id: PlaceId, verb: Str, children: view()) {
  live place = session.current.land.places[id]

  <button
    class="plain choice"
    class.pointed={pointer.choice == id}
    aria-label="{verb} {@place.name}"
    aria-describedby="effect-{id}"
    on.click={session.choose(id)}
    on.pointerenter={pointer.point_at(id, :choose)}
    on.pointerleave={pointer.point_at(none, :choose)}
    on.focus={pointer.point_at(id, :choose)}
    on.blur={pointer.point_at(none, :choose)}
  >
    <Label place={@place}/>
    <span class="effect" id="effect-{id}">children()</span>
  </button>
}

// An old stop that the flock can be called back to.
pub view Call(id: PlaceId) {
  live place = session.current.land.places[id]

  <button
    class="plain choice"
    class.pointed={pointer.call == id}
    aria-label="Call them back to {@place.name}"
    on.click={session.call(id)}
    on.pointerenter={pointer.point_at(id, :call)}
    on.pointerleave={pointer.point_at(none, :call)}
    on.focus={pointer.point_at(id, :call)}
    on.blur={pointer.point_at(none, :call)}
  >
    <Label place={@place}/>
  </button>
}

view Label(place: Place) {
  <InlineSymbol kind={place.kind} food={place.food}/>
  <span class="name"><b>{place.name}</b> " " <small>{describe(place)}</small></span>
}
