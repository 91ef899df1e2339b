// The places that can be picked from the journal.
import ../map/symbols { InlineSymbol }
import ../pointer { Purpose }
import ../rules/land { PlaceId }
import ../session
import ../words { describe }

// The children say what choosing the place would do, and a call has none.
pub view Choice(id: PlaceId, verb: Str, purpose: Purpose = :choose, children: view()) {
  live place = session.current.land.places[id]
  live is_call = purpose == :call

  <button
    class="plain choice"
    class.pointed={if @is_call { pointer.call == id } else { pointer.choice == id }}
    aria-label="{verb} {@place.name}"
    aria-describedby={if @is_call { none } else { some("effect-{id}") }}
    on.click={if @is_call { session.call(id) } else { session.choose(id) }}
    on.pointerenter={pointer.point_at(id, purpose)}
    on.pointerleave={pointer.point_at(none, purpose)}
    on.focus={pointer.point_at(id, purpose)}
    on.blur={pointer.point_at(none, purpose)}
  >
    <InlineSymbol kind={@place.kind} food={@place.food}/>
    <span class="name"><b>{@place.name}</b> " " <small>{describe(@place)}</small></span>
    if not @is_call { <span class="effect" id="effect-{id}">children()</span> }
  </button>
}
