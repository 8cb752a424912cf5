.transport { display: flex; flex-wrap: wrap; gap: 0.5rem 1rem; align-items: center; padding: 0.6rem 1rem }
.primary { min-width: 10.5rem }
.clock { min-width: 3.6rem; font: 700 1.5rem/1 var(--font-heading); font-variant-numeric: lining-nums tabular-nums }
.segmented { margin-inline-start: auto }

@media (max-width: 30rem) {
  .transport { gap: 0.4rem; padding-inline: 0.5rem }
  .primary { min-width: 0; padding-inline: 0.5rem; font-size: 0.85rem }
  .clock { min-width: 0; font-size: 1.2rem }
  .small { padding-inline: 0.35rem; font-size: 0.8rem }
}
