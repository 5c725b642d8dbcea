.crosswalks {
  display: grid;
  grid-template-columns: repeat(4, minmax(0, 1fr));
  gap: 8px;
  margin: 0;
  padding: 0;
  overflow: visible;
  border: 0;
  box-shadow: none;
}

@media (width < 680px) {
  .crosswalks { grid-template-columns: repeat(2, minmax(0, 1fr)) }
}

.crosswalks :global([role=tab]) {
  display: grid;
  grid-template-columns: minmax(0, 1fr);
  align-items: start;
  height: auto;
  margin: 0;
  padding: 6px 9px;
  border: 1px solid var(--rule);
  border-radius: var(--radius);
  box-shadow: none;
}

.crosswalks :global([role=tab]:hover) { border-color: var(--today) }
.crosswalks :global([role=tab][aria-selected=true]) { border-color: var(--ink); background: white }

.panel { margin: 0; padding: 10px 0 0 }
.crosswalk { display: grid; gap: 3px; font-size: 12px; font-weight: 400; line-height: 1.3; text-align: left }
strong { color: var(--ink); font-size: 13px }
.margins { display: flex; gap: 0 10px; flex-wrap: wrap }
b { color: var(--plan-text) }

svg { width: 100%; height: auto }
.stripes { stroke: #e9e5dc; stroke-width: 30; stroke-dasharray: 5 5 }
.curbs { stroke: var(--ink) }
line { stroke: var(--plan); stroke-width: 3 }
circle { fill: var(--plan); stroke: var(--plan); stroke-width: 2 }
circle.stranded { fill: white }
