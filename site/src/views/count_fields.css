.counts { display: grid; grid-template-columns: auto auto; gap: 3px 8px; justify-content: space-between }
label { display: flex; gap: 6px; align-items: center; font-size: 13px; font-weight: 700 }
input { width: 4em; height: 26px; min-height: 0; padding: 0 6px; background: white; text-align: right }
small { grid-column: 1 / -1; color: var(--today-text); font-size: 12px }
