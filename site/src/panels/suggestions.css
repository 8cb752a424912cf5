.suggestions { display: grid; gap: 0.6rem; padding: 0.9rem 1.1rem }
header { display: flex; flex-wrap: wrap; gap: 0.5rem; align-items: center; justify-content: space-between }
p { margin: 0 }

.tips { display: grid; grid-template-columns: repeat(auto-fit, minmax(13rem, 1fr)); gap: 0.6rem; align-items: center; min-height: 3.9rem }
.tip { display: grid; gap: 0; place-content: center start; height: 100%; padding: 0.55rem 0.8rem; border: 1px solid var(--border); border-radius: 10px; text-align: start; transition: opacity 0.2s }
.tip:hover:enabled { border-color: var(--primary) }
.tip strong { color: var(--primary-text) }
.tip small { color: var(--muted-foreground) }
