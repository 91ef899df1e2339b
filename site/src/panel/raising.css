.gauges { display: grid; grid-template-columns: 1fr 1fr; gap: 1.25rem }
.gauge { display: grid; grid-template-columns: 1fr auto; gap: .25rem; align-content: start }
.gauge progress, .gauge small { grid-column: span 2; width: 100% }
.gauge small { color: var(--muted-foreground) }
