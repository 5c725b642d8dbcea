.today .queue { fill: var(--plan); fill-opacity: 0.5 }
.proposal .queue { fill: var(--plan); fill-opacity: 0.13; stroke: var(--plan); stroke-width: 1.5 }
.left-behind circle { fill: var(--paper); stroke: var(--plan); stroke-width: 1.5 }
