stop { transition: stop-color 1.2s }
.north { stop-color: #c9d0a6 }
.plains { stop-color: #efdcab }
.south { stop-color: #dfdca9 }
.spring .north { stop-color: #d3e0c8 }
.spring .plains { stop-color: #dde5b2 }
.spring .south { stop-color: #c5dba6 }

.fields { fill: #d6b25e; fill-opacity: .22; stroke: #a98b45; stroke-opacity: .25 }
.grass { fill: none; stroke: #9c9a5c; stroke-opacity: .6; stroke-linecap: round }
.river { fill: none; stroke: #9cc3c6; stroke-width: 4; stroke-linecap: round }
.beach { fill: none; stroke: #f7eecf; stroke-width: 14; stroke-linejoin: round }
.water { fill: #a5cbcf; stroke: #76a5ac; stroke-width: 1.5 }
.waves { fill: none; stroke: #e3f1f0; stroke-width: 1.5; stroke-linecap: round }
.pines { fill: #6d8d6b; fill-opacity: .62 }
.groves { fill: #d3a05a; stroke: #8d7440; opacity: .6; transition: fill 1.2s }
.spring .groves { fill: #8fb573 }

.rock { fill: #bfb3a0; stroke: #8b7f6f; stroke-linejoin: round }
.snow { fill: #fffdf6 }
.shade { fill: #4b4458; fill-opacity: .25 }

.scale path { fill: none; stroke: var(--ink); stroke-width: 1.5 }
.scale text { font: italic 16px var(--font-heading); text-anchor: middle; fill: var(--ink) }
