.roster { max-height: max(20rem, 100dvh - 16rem) }
.roster :global(:is(table, th, td)) { background: var(--paper) }
.link[aria-pressed=true] { font-weight: bold; text-decoration: none; color: var(--yours); background: none }
