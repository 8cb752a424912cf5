.year-totals { display: grid; grid-template-columns: repeat(auto-fit, minmax(9.5rem, 1fr)); gap: 0.5rem 1rem; margin: 0; padding-top: 0.5rem; border-top: 2px solid var(--foreground) }
dt { font-size: 0.8rem; font-weight: 400; color: var(--muted-foreground) }
dd { margin: 0; font-size: 1.2rem; font-weight: 700 }
.year-caveat { margin: 0.3rem 0 0; font-size: 0.85rem; color: var(--hot) }
.badge { font-size: 0.9rem }
