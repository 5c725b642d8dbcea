label { display: flex; gap: 5px; align-items: center; color: var(--plan-text); font-size: 13px; font-weight: 700 }
input { --ring: var(--plan); margin: 0; accent-color: var(--plan) }

.band { fill: var(--plan); fill-opacity: 0.11 }
.cars { stroke: var(--plan); stroke-width: 0.8; stroke-opacity: 0.7; stroke-linejoin: round }
.today .cars { stroke-opacity: 0.5 }
.followed { stroke: var(--plan-text); stroke-width: 3; stroke-linejoin: round }
g.lights :global(.red) { stroke-width: 5 }
