.manual { width: 48rem; max-width: calc(100vw - 1.5rem) }
.manual :global(dl.shortcuts) { display: block; margin: 0; columns: 13rem }

h2 { font-size: 1.4rem; outline: none }
h3 { margin: 0.8rem 0 0; color: var(--brass); font-family: var(--font-heading) }
p, ul { margin: 0.25rem 0 0; color: var(--foreground) }
.columns { margin: 0 }
