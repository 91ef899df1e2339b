.route { fill: none; stroke-linecap: round; stroke-linejoin: round }
.route-yours { stroke: var(--yours); stroke-width: 4.5 }
.route-proposed { stroke: var(--yours); stroke-width: 3; stroke-dasharray: 8 8 }

.reach { fill: #fff; fill-opacity: .3; stroke: var(--yours); stroke-width: 1.5; stroke-dasharray: 2 6 }

.route-faded { stroke: var(--yours); stroke-width: 3; stroke-dasharray: .1 7; opacity: .8 }
.route-expected { stroke: var(--theirs); stroke-width: 3.5; stroke-dasharray: 11 9 }
.sight { fill: none; stroke: #fff; opacity: .24; stroke-linecap: round; stroke-linejoin: round }
.hunger { stroke: var(--hunger); stroke-width: 14; stroke-linecap: round; opacity: .55 }

.route-flown { stroke: var(--theirs); stroke-width: 5 }
.route-worn { stroke: var(--theirs); stroke-width: 9; opacity: .1 }

.cloud { fill: var(--storm); fill-opacity: .2; stroke: var(--storm); stroke-width: 3 }
.storm path { stroke: var(--storm); stroke-width: 2; stroke-linecap: round; opacity: .3 }
