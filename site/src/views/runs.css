#logbook :global(tr) { --row-background: var(--card) }
#logbook :global(:is(table, thead, th)) { background: var(--card) }
.best { display: inline-block; margin-top: 0.15rem; padding: 0.1rem 0.45rem; border-radius: 1rem; background: var(--brass); color: #2b2118; font-size: 0.75rem }
