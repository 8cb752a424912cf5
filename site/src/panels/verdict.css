.verdict { display: grid; gap: 0.35rem; padding: 0.7rem 1rem }
header { display: flex; flex-wrap: wrap; gap: 0.25rem 0.4rem; align-items: center }
h2 { margin-right: 0.5rem; font-size: 1.35rem }

dl { display: grid; grid-template-columns: repeat(auto-fit, minmax(6.3rem, 1fr)); gap: 0.4rem 0.5rem; margin: 0 }
dt { font-size: 0.75rem; font-weight: 400; color: var(--muted-foreground) }
dd { margin: 0; font-size: 1.05rem; font-weight: 600; line-height: 1.2 }
dd.is-bad { color: var(--hot) }
