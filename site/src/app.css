main {
  display: grid;
  grid-template-columns: 300px minmax(0, 1fr);
  gap: 20px 32px;
  align-items: start;
  max-width: 1360px;
  margin: 0 auto;
  padding: 20px 24px 64px;
}

header {
  grid-column: 1 / -1;
  display: grid;
  grid-template-columns: subgrid;
  align-items: center;
  padding-bottom: 14px;
  border-bottom: 3px double var(--ink);
}

h1 { margin: 0; font-size: 42px; font-weight: 700; line-height: 1.1; letter-spacing: -0.025em }
.standfirst { display: flex; flex-wrap: wrap; gap: 6px 16px; align-items: center }
.sharing { display: flex }
header p { flex: 1 1 20em; margin: 0; font: 18px/1.35 var(--serif) }

@media (width < 1000px), print {
  main { display: flex; flex-direction: column; align-items: stretch; padding: 16px 16px 0 }
  header { grid-template-columns: minmax(0, 1fr); row-gap: 8px }
}

@media print {
  main { display: block; padding: 0; print-color-adjust: exact }
  header { margin-bottom: 16px }
  .sharing { display: none }
}
