.restored, .called { display: flex; align-items: center; justify-content: space-between; min-height: 3.2rem; padding-block: .4rem }
.dispute { padding-inline-start: .7rem; border-inline-start: 3px solid var(--rule); font-style: italic }
.omen { padding-inline-start: .7rem; border-inline-start: 3px solid var(--storm) }
.later { display: block; color: var(--storm) }
details .choices { margin-top: .5rem }
summary { font-weight: normal; color: var(--muted-foreground) }

/* The button stays in reach however much news there is. */
.launch { position: sticky; bottom: 0; margin-top: auto; display: flex; gap: .5rem; padding-block: .5rem; background: var(--paper) }
.launch button { min-height: 2.75rem }
.launch .primary { flex: 1; font-size: 1rem }

/* On a phone it would cover the forecast and the marshes, which should be seen first. While they
   fly it holds to the foot of the window, above the floating map, so that Skip stays in view. */
@media (max-width: 56rem) {
  .launch { position: static }
  .launch.flying { position: fixed; inset: auto 0 0; z-index: 6; padding-inline: max(.6rem, 50% - 20rem) }
}
