.legend {
  display: flex;
  flex-wrap: wrap;
  gap: 0 clamp(.4rem, 2.2cqw, 1.2rem);
  justify-content: center;
  min-height: var(--key-height);
  margin: 0;
  padding: 4px 0 0;
  list-style: none;
  font: italic clamp(.8rem, 2.1cqw, .95rem) / 1.2rem var(--font-heading);
  color: var(--ink);
}

li { display: flex; align-items: center; gap: .25em; margin: 0; white-space: nowrap }
i { box-sizing: border-box; width: clamp(.85rem, 3.4cqw, 1.6rem) }

.key-yours { border-top: 3px solid var(--yours) }
.key-faded { border-top: 3px dotted var(--yours) }
.key-expected { height: 3px; background: linear-gradient(90deg, var(--theirs) 40%, transparent 0 60%, var(--theirs) 0) }
.key-flown, .key-recalled { border-top: 3px solid var(--theirs) }
.key-worn { border-top: 6px solid var(--theirs); opacity: .25 }
.key-sight { height: 1em; border-block: 3px solid #cfcf9c; background: #efefd8 }
.key-hunger { height: .7em; border-radius: 1em; background: var(--hunger); opacity: .55 }
.key-reach, .key-storm { width: 1em; height: 1em; border-radius: 50% }
.key-reach { border: 1.5px dotted var(--yours) }
.key-storm { border: 1.5px solid var(--storm); background: color-mix(in srgb, var(--storm) 25%, transparent) }
