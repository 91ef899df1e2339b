@import "stet/look";

@palette { color: #1d5c63; gray: warm }

:root {
  --font-heading: "Iowan Old Style", "Palatino Linotype", Palatino, Georgia, "Liberation Serif", serif;
  --paper: #f7f1e1;
  --plate: #fffcf3;
  --rule: #ddd2b6;
  --ink: #33302a;
  /* Everywhere on the page, rust is what the player taught and blue is the cranes' own. */
  --yours: #b4461e;
  --theirs: #173f6b;
  --hunger: #c1121f;
  --storm: #55477f;
  --key-height: 1.5rem;
}

body, .desk { background: var(--paper) }

.notebook, .page { display: flex; flex-direction: column; flex: 1; align-self: stretch; gap: .7rem }
.notebook > header { display: flex; align-items: center; gap: .2rem }
.notebook :is(h1, h2, h3, p, ul, ol, dl) { margin: 0 }
.notebook h1 { flex: 1; font-size: clamp(1.35rem, 2.2vw, 1.9rem); font-style: italic; font-weight: 600 }
.notebook [tabindex="-1"] { outline: none }


/* This shares a line with the tabs. */
.notebook .standing { height: 0; margin-block: -.7rem; translate: 0 .55rem; text-align: end; color: var(--muted-foreground) }
.notebook [role=tabpanel] { padding: 0; margin: 0 }

.page h2 { font: 600 1.5rem var(--font-heading) }

.page h3 {
  margin-top: .4rem;
  font: 600 .72rem var(--font-sans);
  letter-spacing: .08em;
  text-transform: uppercase;
  color: var(--muted-foreground);
}

.toasts { --toasts-inset: 1rem 1rem auto auto }

.choices { display: grid; gap: .35rem }

@media (prefers-reduced-motion: reduce) {
  * { animation: none !important }
}
