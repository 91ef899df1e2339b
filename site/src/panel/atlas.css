.theirs, .plate svg, .weave { color: var(--theirs) }
.yours { color: var(--yours) }

.comparison { font: italic 1.05rem var(--font-heading) }

.plates { display: grid; grid-template-columns: repeat(auto-fill, minmax(4.1rem, 1fr)); gap: .3rem }

.plate {
  display: grid;
  gap: 0;
  padding: 2px 2px 3px;
  border: 1px solid var(--rule);
  border-radius: 3px;
  background: var(--plate);
  text-align: center;
  cursor: pointer;
}

.plate:hover { border-color: var(--theirs) }
.plate[aria-pressed=true] { border-color: var(--theirs); box-shadow: 0 0 0 1.5px var(--theirs) }
.plate small { font-size: .68rem; line-height: 1.2 }
.plate .length { color: var(--muted-foreground) }
.plate svg { width: 100%; height: auto; margin-bottom: 2px }
.autumn { background: #f1e4bd }
.spring { background: #e0e9c6 }

polyline { fill: none; stroke-linecap: round; stroke-linejoin: round }
circle { fill: currentColor }
.ridge { stroke: #cbc1ad; stroke-width: 55 }
.lake { stroke: #b3d3d5; stroke-width: 55 }
.storm { fill: var(--storm); fill-opacity: .3; stroke: var(--storm); stroke-width: 10 }
.taught { stroke: var(--yours); stroke-width: 14; opacity: .3 }
.flown { stroke: currentColor; stroke-width: 24 }

.weave { padding: 0; list-style: none }
.weave li { display: grid; grid-template-columns: 6.5rem 1fr; margin: 0; font: italic .8rem/1.15 var(--font-heading) }
.weave div { display: flex }
.weave i { display: grid; flex: 1; max-width: 2.5rem; align-items: center }
.weave i::before { content: ""; height: 1px; background: var(--rule) }
.weave .visited::before { height: 7px; margin-inline: 1px; border-radius: 4px; background: currentColor }
.weave .current { background: #e9dcb4 }
