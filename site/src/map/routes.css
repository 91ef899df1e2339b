.route { fill: none; stroke-linecap: round; stroke-linejoin: round }
.route-yours { stroke: var(--yours); stroke-width: 4.5 }
.route-proposed { stroke: var(--yours); stroke-width: 3; stroke-dasharray: 8 8 }

.reach { fill: #fff; fill-opacity: .3; stroke: var(--yours); stroke-width: 1.5; stroke-dasharray: 2 6 }
