section { margin-top: 10px }
svg { display: block; width: 100%; overflow: visible }
text { fill: var(--ink); font-size: 12px }
.street { font-weight: 700; text-anchor: middle }
.place { font: italic 13.5px var(--serif) }
.plan { fill: var(--plan-text); font-weight: 700 }

.building { fill: white; stroke: var(--ink); stroke-linejoin: round }
.windows { stroke: var(--ink); stroke-width: 4; stroke-dasharray: 4 5 }
.asphalt { fill: #e7e2d8 }
.center { stroke: white; stroke-dasharray: 7 5 }
.zebra { stroke: white; stroke-width: 10; stroke-dasharray: 2.5 2.5 }
.stop { stroke: var(--ink); stroke-width: 2 }
.walker { fill: white; stroke: var(--plan-text); stroke-width: 2.5 }
.car { fill: var(--plan) }

/* This is as long as one step of the playback, in viewing.stet. */
@media (prefers-reduced-motion: no-preference) {
  .playing .car { transition: transform 100ms linear }
}

.player { display: flex; flex-wrap: wrap; gap: 4px 12px; align-items: center; margin-top: 4px }
.player button { width: 78px }
.player input { flex: 1 1 12em; width: auto; min-height: 0 }
.player p { margin: 0; color: var(--today-text); font-size: 12.5px; font-variant-numeric: tabular-nums }
.player b { padding: 2px 5px; border-radius: 2px; background: var(--ink); color: white }

@media print {
  .player :is(button, input) { display: none }
}
