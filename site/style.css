@import "stet/look";

@palette { color: #1d5c63; gray: warm }

:root {
  --font-heading: "Iowan Old Style", "Palatino Linotype", Palatino, Georgia, "Liberation Serif", serif;
  --paper: #f7f1e1;
  --plate: #fffcf3;
  --rule: #ddd2b6;
  --ink: #33302a;
  /* Everywhere on the page, rust is what the player taught and blue is the cranes' own. */
  --yours: #b4461e;
  --theirs: #173f6b;
  --hunger: #c1121f;
  --storm: #55477f;
  --key-height: 1.5rem;
}

body, .desk { background: var(--paper) }

/* The map is square and, with its key, as tall as the window, and the journal scrolls beside it. */
.desk {
  display: grid;
  grid-template-columns: min(100dvh - 2rem - var(--key-height), 100vw - 28rem) minmax(24rem, 36rem);
  justify-content: center;
  align-items: start;
  align-content: start;
  min-height: 100dvh;
  gap: 1.5rem;
  padding: 1rem;
}

.desk > :first-child { position: sticky; top: 1rem }

/* The bar that starts a journey sticks to the foot of the window, so the focus has to stop above it. */
html { scroll-padding-bottom: 4.5rem }

@media (max-width: 56rem) {
  .desk { grid-template-columns: minmax(0, 40rem); gap: 1rem; padding: .6rem }
  .desk > :first-child { position: relative; top: 0 }
}

/* On a tall phone the map stays in view, so that a flight can be watched from anywhere in the journal. */
@media (max-width: 56rem) and (max-aspect-ratio: 3 / 5) {
  .desk > :first-child { position: sticky; z-index: 5 }
  html { scroll-padding-top: calc(100vw + 2 * var(--key-height)) }
}

/* In any other narrow window, it floats over the journal while they fly, small enough to leave room
   for Skip, and veils what's beside it. A blank of its usual size keeps the journal from moving. */
@media (max-width: 56rem) and (min-aspect-ratio: 3 / 5) {
  .desk.watching::before { content: ""; aspect-ratio: 1; margin-bottom: var(--key-height) }

  .desk.watching > :first-child {
    position: fixed;
    inset: .6rem 0 auto;
    z-index: 5;
    width: min(100% - 1.2rem, 40rem, 100dvh - 4.5rem - var(--key-height));
    margin-inline: auto;
    box-shadow: 0 0 0 100vw color-mix(in srgb, var(--paper) 90%, transparent);
    clip-path: inset(-.6rem -100vw);
  }
}

@media (max-width: 56rem) {
  .desk.watching .launch { position: fixed; inset: auto 0 0; z-index: 6; padding-inline: max(.6rem, 50% - 20rem) }
}

/* Birds can pass under these, and on a small map they reach as far as Winter Bay. */
.watching .zoomable-buttons:not(:hover, :focus-within) { opacity: .4 }

@container (max-width: 28rem) {
  .watching .zoomable:has(.distant) .zoomable-buttons { visibility: hidden }
}

.notebook, .page { display: flex; flex-direction: column; flex: 1; align-self: stretch; gap: .7rem }
.notebook > header { display: flex; align-items: center; gap: .2rem }
.notebook :is(h1, h2, h3, p, ul, ol, dl) { margin: 0 }
.notebook h1 { flex: 1; font-size: clamp(1.35rem, 2.2vw, 1.9rem); font-style: italic; font-weight: 600 }
.notebook [tabindex="-1"] { outline: none }


/* This shares a line with the tabs. */
.notebook .standing { height: 0; margin-block: -.7rem; translate: 0 .55rem; text-align: end; color: var(--muted-foreground) }
.notebook [role=tabpanel] { padding: 0; margin: 0 }

.page h2 { font: 600 1.5rem var(--font-heading) }

.page h3 {
  margin-top: .4rem;
  font: 600 .72rem var(--font-sans);
  letter-spacing: .08em;
  text-transform: uppercase;
  color: var(--muted-foreground);
}

.toasts { --toasts-inset: 1rem 1rem auto auto }

.choices { display: grid; gap: .35rem }

@media (prefers-reduced-motion: reduce) {
  * { animation: none !important }
}
