.roost { flex: none; width: 100%; border-radius: var(--radius) }

stop { transition: stop-color 1.2s }
.zenith { stop-color: #5f8f9b }
.horizon { stop-color: #e9c79a }
.shallows { stop-color: #3f7d86 }
.bay .zenith { stop-color: #6d77a3 }
.bay .horizon { stop-color: #e8ac9b }
.bay .shallows { stop-color: #4b6f96 }

.sun { fill: #fff1c9; opacity: .85 }
.hills { fill: #5b7f7c; opacity: .65 }
.shore { fill: #38605c }
.bay .hills { opacity: .25 }
.ripples { fill: none; stroke: #fff; stroke-opacity: .4; stroke-linecap: round }
.reeds { fill: none; stroke: #24463f; stroke-width: 1.6; stroke-linecap: round }

.figure { transition: opacity .5s }
.away .figure { opacity: 0 }

.plumage { fill: #fffdf8; stroke: #38605c; stroke-opacity: .3; stroke-width: .5 }
.wing { fill: none; stroke: #0002 }
.legs { fill: none; stroke: #23282a; stroke-width: 1.2 }
.bill { fill: #2c2d2b }
.crown { fill: #d0382b }

.chick { scale: .86 }
.chick .plumage { fill: #fae6c8 }
.chick .neck .plumage, .chick .crown { fill: #c9763a }
.chick .wing { fill: #dc9a5e; stroke: none }

.neck { transform-origin: 8px -36px }
.feeding { animation: feed 7s ease-in-out infinite }

@keyframes feed {
  0%, 45%, 100% { rotate: 0deg }
  60%, 85% { rotate: 112deg }
  72% { rotate: 102deg }
}
