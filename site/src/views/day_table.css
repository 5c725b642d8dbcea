span { color: var(--plan-text, var(--ink)); white-space: nowrap }
span.proposal { font-weight: 700 }

.day :global(:is(th, td)) { height: auto; padding: 5px 6px; font-size: 13px }
.day :global(th) { white-space: normal; vertical-align: bottom }
.day :global(tbody tr:last-child td) { border-top: 1px solid var(--ink); font-weight: 700 }
