span { color: var(--plan-text); white-space: nowrap }
span.proposal { font-weight: 700 }

.sheet :global(:is(th, td)) { height: auto; padding: 5px 8px; font-size: 13px }
.sheet :global(th) { white-space: normal; vertical-align: bottom }
.sheet :global(tr:has(.today) td) { padding-bottom: 0; border-bottom: 0 }

h3 { margin: 10px 0 0; font: 700 17px/1.2 var(--serif) }
.period-sheet { break-inside: avoid }

@media screen {
  .paper-only { display: none }
}
