.transport { display: flex; flex-wrap: wrap; gap: 0.5rem 1rem; align-items: center; padding: 0.6rem 1rem }
.primary { min-width: 10.5rem }
.clock { min-width: 3.6rem; font: 700 1.5rem/1 var(--font-heading); font-variant-numeric: lining-nums tabular-nums }
.segmented { margin-inline-start: auto }
