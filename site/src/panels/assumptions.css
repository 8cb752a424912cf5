dl { max-width: 46rem; margin: 0 }
dt { font-weight: 600 }
dd { margin: 0 0 0.6rem; color: var(--muted-foreground) }
