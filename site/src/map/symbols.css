.inline { width: 2.2em; height: 2em; flex: none }

.home { fill: #1d5c63; stroke: var(--plate); stroke-width: 3 }
.star { fill: var(--plate) }
.landmark { fill: #faf3df; stroke: #5d5040; stroke-width: 1.6; stroke-linejoin: round; stroke-linecap: round }

.bed { fill: #dcc291; stroke: #9a7b4a; stroke-width: 1.3; stroke-dasharray: 3 3 }
.cracks { fill: none; stroke: #9a7b4a }
.pool { fill: #4aa5ad; stroke: #27737c; stroke-width: 1.5; transition: scale .8s, fill .8s }
.food-dry .pool { scale: 0 }
.food-thin .pool { scale: .55; fill: #a6c9bd }
.food-fair .pool { scale: .85; fill: #7dbcbc }
.food-rich .pool { scale: 1.1 }
.stem { fill: none; stroke: #2f5a32; stroke-width: 1.5; stroke-linecap: round }
.cattail { stroke: #63391b; stroke-width: 4; stroke-linecap: round }
