@import "stet/look";

@palette { color: #1347d6; gray: warm; buttons: ink }

/* Today is always gray and the proposal always blue. Everything else is ink on paper. */
:root {
  --today: #8f8b84;
  --today-text: #6b675f;
  --proposal: #1347d6;
  --paper: #fcfaf6;
  --ink: #1c1b19;
  --rule: #dfdad0;
  --panel: #f3efe7;
  --tray-height: 30dvh;
  --serif: Charter, "Iowan Old Style", Georgia, "Liberation Serif", serif;

  --background: var(--paper);
  --font-sans: "Helvetica Neue", Arial, "Liberation Sans", sans-serif;
  --font-heading: var(--serif);
  --radius: 3px;
}

/* A mark takes its color from --plan, so one rule draws it for both plans. */
.today { --plan: var(--today); --plan-text: var(--today-text) }
.proposal { --plan: var(--proposal); --plan-text: var(--proposal) }

/* A figure: its words, its chart and its readout. */
.figure { margin-top: 22px; padding-top: 10px; border-top: 1px solid var(--ink) }
.figure h2 { margin: 2px 0 4px; font-size: 23px; font-weight: 700; line-height: 1.15; letter-spacing: -0.01em }
.kicker { margin: 0; font-size: 11px; font-weight: 700; letter-spacing: 0.09em; text-transform: uppercase }
.note { min-height: 2lh; margin: 0 0 8px; font: 16.5px/1.35 var(--serif) }
#walkers .note { min-height: 3lh }
#day .note, #sheet .note { min-height: 0 }
.key { display: flex; flex-wrap: wrap; gap: 4px 12px; align-items: center; margin-bottom: 4px }
.key p { flex: 1 1 34em; margin: 0; color: var(--today-text); font-size: 12.5px; line-height: 1.35 }

.readout {
  display: grid;
  grid-template-columns: repeat(auto-fit, minmax(min(100%, 290px), 1fr));
  gap: 6px 16px;
  margin: 6px 0 0;
  font-size: 12.5px;
  line-height: 1.35;
  font-variant-numeric: tabular-nums;
}

.readout div { padding-left: 8px; border-left: 4px solid var(--plan) }
.readout dt { color: var(--plan-text); font-weight: 700 }
.readout dd { margin: 0 }

/* What every chart draws. A finger can slide along the time axis, and still scroll the page. */
.chart { display: block; width: 100%; overflow: visible; cursor: crosshair; touch-action: pan-y pinch-zoom; user-select: none }
.chart :where(path) { fill: none }
.chart :where(text) { fill: var(--today-text); font-size: 11.5px; pointer-events: none }
.chart :is(.time, .middle) { text-anchor: middle }
.chart .name { fill: var(--plan-text, var(--ink)); font-size: 12px; font-weight: 700 }
.chart .tick { stroke: var(--today) }
.chart .rule { stroke: var(--rule) }
.chart .red { stroke: var(--plan); stroke-width: 2 }
.chart .marked { fill: var(--plan); stroke: var(--paper); stroke-width: 1.2; pointer-events: none }
.chart .handle { fill: transparent; cursor: ew-resize }
.chart .mark { pointer-events: none }
.chart .mark line { stroke: var(--ink) }
.chart .mark rect { fill: var(--ink) }
.chart .mark text { fill: white; font-weight: 700; text-anchor: middle }

.chart .callout {
  fill: var(--plan-text);
  font-weight: 700;
  paint-order: stroke;
  stroke: var(--paper);
  stroke-width: 3;
  stroke-linejoin: round;
}

/* The focus is scrolled clear of the tray of controls, unless it's in the tray. A browser
   doesn't scroll to something that partly shows, so this adds the height of a button. */
@media (width < 1000px) {
  :root:not(:has(aside :focus)) { scroll-padding-bottom: calc(var(--tray-height) + 40px) }
}

@media print {
  :root { --paper: white }
  .figure { break-inside: avoid }
  .key :is(label, .segmented) { display: none }
}
