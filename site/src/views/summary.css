h2 { margin: 4px 0; font: 700 clamp(22px, 2.3vw, 30px)/1.12 var(--serif); letter-spacing: -0.015em }
h2 span { display: block }
.caveat { margin: 2px 0 6px; font-size: max(16.5px, 0.66em); line-height: 1.25; letter-spacing: 0 }
.today, .proposal { color: var(--plan-text) }
.kicker span { border-bottom: 3px solid var(--plan) }
.kicker { margin-bottom: 8px }
.advice, .spare { margin: 0; color: var(--today-text); font: italic 16.5px/1.35 var(--serif) }
.warnings { min-height: 1lh; margin: 4px 0 0; font: 700 16.5px/1.35 var(--serif) }
.speed { margin: 4px 0 0; font: 16.5px/1.35 var(--serif) }

/* The screen has the speed in its controls, which don't print. */
@media screen {
  .speed { display: none }
}

dl { display: grid; grid-template-columns: repeat(4, 1fr); gap: 10px 8px; margin: 12px 0 0 }
dl div { display: grid; align-content: space-between; padding-left: 10px; border-left: 1px solid var(--rule) }
dt { color: var(--ink); font-size: 12.5px; font-weight: 400; line-height: 1.25 }
dd { margin: 0; font-size: min(28px, 6.2vw); font-weight: 700; line-height: 1.15; font-variant-numeric: tabular-nums; white-space: nowrap }
small { color: inherit; font-size: 15px }

@media (width < 780px), (1000px <= width < 1130px) {
  dl { grid-template-columns: repeat(2, 1fr) }
}
