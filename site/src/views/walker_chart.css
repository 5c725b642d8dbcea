path { stroke: var(--plan) }
.traffic { stroke-opacity: 0.13 }
.curb { stroke: var(--ink); stroke-opacity: 0.45 }
.walk-signal { stroke-width: 5 }
.brisk { stroke-width: 1.1 }
.slow { stroke-width: 3; stroke-linecap: round }
.exposed { stroke-width: 1.5; stroke-dasharray: 2 2 }
.caught { stroke: var(--ink); stroke-width: 2 }
.wait { stroke-dasharray: 1 2 }
