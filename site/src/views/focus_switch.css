.focus-switch { display: flex; flex-wrap: wrap; align-items: center; justify-content: space-between; gap: 0.2rem; margin-top: 0.5rem }

small { color: var(--muted-foreground) }
button { padding-inline: 0.45rem }
button[aria-pressed="true"] { color: var(--brass) }
