aside {
  display: grid;
  gap: 9px 28px;
  padding: 14px;
  background: var(--panel);
  font-size: 13px;
  line-height: 1.3;
  font-variant-numeric: tabular-nums;
}

@media (width >= 1000px) {
  aside { position: sticky; top: 10px; max-height: calc(100dvh - 20px); overflow-y: auto }
}

/* With no room beside the charts, the panel is a tray that scrolls under them. */
@media (width < 1000px) {
  aside {
    order: 1;
    position: sticky;
    bottom: 0;
    z-index: 5;
    max-height: var(--tray-height);
    margin-inline: -16px;
    padding-inline: 24px;
    overflow-y: auto;
    overscroll-behavior: contain;
    border-top: 2px solid var(--ink);
    box-shadow: 0 -4px 12px #0002;
  }
}

@media print {
  aside { display: none }
}

@media (620px <= width < 1000px) {
  aside { grid-template-columns: 1fr 1fr; align-items: start }
}

.periods { display: flex; gap: 0; margin: 0; min-height: 30px }
.periods :global([role=tab]) { flex: 1; justify-content: center; height: 30px; min-height: 0; font-size: 13px; font-weight: 700 }
.period { grid-column: 1 / -1; display: grid; grid-template-columns: subgrid; row-gap: inherit; align-items: start; margin: 0; padding: 0 }

.setting { display: grid; grid-template-columns: 1fr auto; gap: 3px 8px; align-items: baseline }
.setting > :nth-child(n + 3) { grid-column: 1 / -1 }
.signal { padding-top: 8px; border-top: 1px solid var(--rule) }
.line { display: grid; grid-template-columns: 38px 1fr 34px; gap: 4px; align-items: center }
.hand { grid-template-columns: 38px 1fr 66px }
.hand div { text-align: right; white-space: nowrap }
label, strong, #speed-value { font-size: 13px; font-weight: 700 }
small, .line > span, .before, .walk { color: var(--today-text); font-size: 12px }
b { color: var(--proposal); font-size: 13px; text-align: right; white-space: nowrap }
input { width: 100%; height: 18px; min-height: 0; margin: 0; accent-color: var(--proposal) }

.segmented { grid-column: 1 / -1; display: flex; width: 100%; background: var(--rule) }
.segmented button { flex: auto; color: var(--ink) }
.buttons { display: flex; gap: 6px }
.buttons button:not(.icon) { flex: auto }

/* The thumb has a gap of its own after the green, so that it covers no number. */
.cycle { position: relative; display: flex; height: 20px; margin-right: 10px }
.cycle i { flex: none }
.cycle .phase-green { margin-right: 10px }

i {
  background: repeating-linear-gradient(135deg, var(--today) 0 1px, var(--paper) 1px 4px);
  font: 700 11px/20px var(--font-sans);
  text-align: center;
}

i.phase-green { background: var(--plan); color: white }
i.phase-walk { background: color-mix(in srgb, var(--plan) 24%, white); color: var(--plan) }
i.phase-flashing { background: color-mix(in srgb, var(--plan) 48%, white); color: var(--ink) }

/* The thumb's left edge follows the end of the green, so the slider overhangs by its width. */
.travel { position: absolute; inset-block: -4px }

.travel input {
  appearance: none;
  display: block;
  width: calc(100% + 10px);
  max-width: none;
  height: 100%;
  overflow: visible;
  background: none;
  cursor: ew-resize;
}

.travel input::-webkit-slider-runnable-track { height: 100%; background: none }
.travel input::-moz-range-track { background: none }

.travel input::-webkit-slider-thumb {
  appearance: none;
  width: 10px;
  height: 28px;
  margin: 0;
  border: 2px solid var(--proposal);
  border-radius: 4px;
  background: white;
  box-shadow: none;
  clip-path: none;
}

.travel input::-moz-range-thumb {
  width: 6px;
  height: 24px;
  border: 2px solid var(--proposal);
  border-radius: 4px;
  background: white;
  box-shadow: none;
  clip-path: none;
}

.legend { grid-column: 1 / -1; display: flex; flex-wrap: wrap; gap: 0 6px; margin: 0; font-size: 11px }
.legend i { display: inline-block; width: 11px; height: 11px; margin: 0 3px -1px 0 }

@media (pointer: coarse) {
  .setting { row-gap: 12px }
}
