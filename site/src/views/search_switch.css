.search-switch { display: flex; align-items: center; justify-content: space-between; gap: 0.5rem; margin-top: 0.4rem }

small { color: var(--muted-foreground); text-align: end }
.searching { color: var(--brass) }
