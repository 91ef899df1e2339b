.sky { position: absolute; inset: 0; width: 100%; pointer-events: none; will-change: transform }

.trail { fill: none; stroke: var(--theirs); stroke-width: 4.5; stroke-linecap: round; stroke-linejoin: round }
.trail.led { stroke: var(--yours) }

.plumage, .feather { fill: #fff; stroke: #6b6356; stroke-width: .7; stroke-linejoin: round }
.chick .plumage { fill: #e9b27c }
.tips { fill: #25221e }
.legs { stroke: #25221e; stroke-width: 1.2; stroke-linecap: round }
.crown { fill: #d0382b }
.chick .crown { fill: #a9632e }

.hull, .sail { fill: #fffcf3; stroke: var(--ink); stroke-width: 1.4; stroke-linejoin: round }
.sail { fill: #f4c430 }

.wings { animation: flap .42s ease-in-out infinite alternate }
.wheel { animation: wheel 26s linear infinite }
.wheel .wings { animation-duration: 1.1s }

@keyframes flap { to { scale: 1 .68 } }
@keyframes wheel { to { rotate: 1turn } }
