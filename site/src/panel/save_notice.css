.save-notice { display: grid; place-content: center; justify-items: start; grid-template-columns: minmax(0, 32rem); gap: 1rem; min-height: 100dvh; padding: 1rem; background: var(--paper) }
h1, h2, p { margin: 0 }
h1 { font-size: 1.9rem; font-style: italic; font-weight: 600 }
h2 { margin-bottom: .4rem; font: 600 1.5rem var(--font-heading) }
