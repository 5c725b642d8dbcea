footer { display: block; columns: 24em; gap: 28px; margin-top: 28px; padding-top: 10px; border-top: 3px double var(--ink) }
footer h2 { column-span: all; margin-bottom: 8px }
p { margin: 0 0 8px; color: var(--today-text); font: 14.5px/1.4 var(--serif); break-inside: avoid }
b { color: var(--ink) }
