// A place that can be picked from the journal, as it can on the map.
import ../map/symbols { InlineSymbol }
import ../rules/land { PlaceId }
import ../session
import ../words { describe }

// The children say what picking it would do.
pub view Choice(id: PlaceId, verb: Str, children: view()) {
  live place = session.current.land.places[id]

  <button
    class="plain choice"
    class.pointed={session.pointed == id}
    aria-label="{verb} {@place.name}"
    aria-describedby="effect-{id}"
    on.click={session.choose(id)}
    on.pointerenter={session.point_at(id)}
    on.pointerleave={session.point_at(none)}
    on.focus={session.point_at(id)}
    on.blur={session.point_at(none)}
  >
    <InlineSymbol kind={@place.kind} food={@place.food}/>
    <span class="name"><b>{@place.name}</b> " " <small>{describe(@place)}</small></span>
    <span class="effect" id="effect-{id}">children()</span>
  </button>
}
