.sheet { display: grid; grid-template-columns: minmax(0, 1fr); gap: 0.9rem; padding: 1rem 1.1rem }
header { display: flex; flex-wrap: wrap; gap: 0.5rem; align-items: center }
h2 { flex: 1; font-size: 1.35rem; white-space: nowrap }
h3 { margin: 0 0 0.4rem }
p, ul { margin: 0 }
li { margin-block: 0.2rem }

#faults { color: var(--hot) }

.halves { display: grid; grid-template-columns: repeat(auto-fit, minmax(min(21rem, 100%), 1fr)); gap: 1.25rem 2rem }
.item { display: grid; line-height: 1.3 }
.item small { font-weight: 400; color: var(--muted-foreground) }

.total { display: flex; justify-content: space-between; align-items: baseline; gap: 1rem; padding: 0.5rem 0; border-top: 2px solid var(--foreground) }
.total strong { font-size: 1.2rem }
.caveat { font-size: 0.85rem; color: var(--hot) }

.rates { display: grid; grid-template-columns: 1fr 1fr; gap: 0.6rem 0.75rem; align-items: end; margin-top: 0.9rem }
.rates label { gap: 0.2rem; font-size: 0.8rem }
.rates input { width: 100%; min-width: 0 }
.rates input:invalid { border-color: var(--hot) }

@media print {
  button { display: none }
  .halves { grid-template-columns: 1fr 1fr }
  #sheet-year { break-inside: avoid }
}
