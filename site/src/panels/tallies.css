.tallies { display: grid; grid-template-columns: repeat(auto-fit, minmax(min(20rem, 100%), 1fr)); gap: 1.25rem }
section { padding: 0.9rem 1.1rem }
h2 small { margin-left: 0.5rem; font: 400 0.85rem var(--font-sans) }
small { color: var(--muted-foreground) }

.sum { display: grid; grid-template-columns: 1fr auto 1fr auto 1fr; align-items: baseline; margin: 0.5rem 0; font-size: 1.4rem; text-align: center }
.sum span { display: grid }
.sum strong { font-variant-numeric: tabular-nums }
.sum small { font-size: 0.8rem }
.note { display: block; font-size: 0.8rem; text-align: center }
