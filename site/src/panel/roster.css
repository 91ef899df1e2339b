.roster { --background: var(--paper); max-height: max(20rem, 100dvh - 16rem) }
.link[aria-pressed=true] { font-weight: bold; text-decoration: none; color: var(--yours); background: none }
