.hopes { padding: 0; list-style: none }
.hopes li { display: flex; align-items: center; gap: .5rem; margin: 0 0 .3rem; color: var(--muted-foreground) }
.hopes .met { color: var(--primary-text) }
.hopes span { flex: 1 }
.hopes small { white-space: nowrap }
.epilogue { font: 1.12rem/1.45 var(--font-heading) }
