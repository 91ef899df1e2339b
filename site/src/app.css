/* Where the map sits on the desk, at rest and while they fly. The bar with Skip is placed by
   panel/season.css, and `4.5rem` here is the room that's left for it. */

/* The map is square and, with its key, as tall as the window, and the journal scrolls beside it. */
.desk {
  display: grid;
  grid-template-columns: min(100dvh - 2rem - var(--key-height), 100vw - 28rem) minmax(24rem, 36rem);
  justify-content: center;
  align-items: start;
  align-content: start;
  min-height: 100dvh;
  gap: 1.5rem;
  padding: 1rem;
}

.desk > :global(.chart) { position: sticky; top: 1rem }

/* The bar that starts a journey sticks to the foot of the window, so the focus has to stop above it. */
:global(html) { scroll-padding-bottom: 4.5rem }

@media (max-width: 56rem) {
  .desk { grid-template-columns: minmax(0, 40rem); gap: 1rem; padding: .6rem }
  .desk > :global(.chart) { position: relative; top: 0 }
}

/* On a tall phone the map stays in view, so that a flight can be watched from anywhere in the journal. */
@media (max-width: 56rem) and (max-aspect-ratio: 3 / 5) {
  .desk > :global(.chart) { position: sticky; z-index: 5 }
  :global(html) { scroll-padding-top: calc(100vw + 2 * var(--key-height)) }
}

/* In any other narrow window, it floats over the journal while they fly, small enough to leave room
   for Skip, and veils what's beside it. A blank of its usual size keeps the journal from moving. */
@media (max-width: 56rem) and (min-aspect-ratio: 3 / 5) {
  .desk.watching::before { content: ""; aspect-ratio: 1; margin-bottom: var(--key-height) }

  .desk.watching > :global(.chart) {
    position: fixed;
    inset: .6rem 0 auto;
    z-index: 5;
    width: min(100% - 1.2rem, 40rem, 100dvh - 4.5rem - var(--key-height));
    margin-inline: auto;
    box-shadow: 0 0 0 100vw color-mix(in srgb, var(--paper) 90%, transparent);
    clip-path: inset(-.6rem -100vw);
  }
}

/* Birds can pass under the zoom buttons, and on a small map those reach as far as Winter Bay. */
.watching :global(.zoomable-buttons:not(:hover, :focus-within)) { opacity: .4 }

@container (max-width: 28rem) {
  .watching :global(.zoomable:has(.distant) .zoomable-buttons) { visibility: hidden }
}
