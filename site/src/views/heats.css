.heats {
  display: grid;
  grid-template-columns: repeat(7, minmax(0, 1fr));
  gap: 0.5rem;
  overflow: visible;
  border: 0;
  box-shadow: none;
}

.heats :global([role="tab"]) {
  position: relative;
  display: grid;
  grid-template-columns: minmax(0, 1fr);
  align-content: start;
  gap: 0;
  height: auto;
  margin: 0;
  padding: 0 0 0.35rem;
  overflow: hidden;
  border: 1px solid var(--border);
  border-radius: 0.6rem;
  background: var(--card);
  text-align: start;
}

.heats :global([role="tab"]:hover) { background: var(--accent) }

.heats :global([role="tab"][aria-selected="true"]) {
  border-color: var(--foreground);
  box-shadow: 0 0 0 1px var(--foreground);
}

.map { height: 3.5rem; margin-bottom: 0.3rem }

b, small { display: block; padding-inline: 0.5rem; line-height: 1.25 }
b { color: var(--foreground); font-family: var(--font-heading) }
small { padding-right: 0; color: var(--muted-foreground); font-size: 0.78rem; text-wrap: balance }
.tagged { color: var(--brass) }

.rosette {
  position: absolute;
  inset: 0.25rem auto auto 0.25rem;
  display: grid;
  place-items: center;
  width: 1.35rem;
  height: 1.35rem;
  border: 2px solid #2b2118;
  border-radius: 50%;
  background: var(--brass);
  color: #2b2118;
}

@media (60rem <= width < 68rem) {
  .heats { gap: 0.3rem }
  b, small { padding-inline: 0.3rem 0 }
  b { font-size: 0.8rem }
}

@media (prefers-reduced-motion: no-preference) {
  .rosette { transition: scale 0.35s cubic-bezier(0.3, 2.2, 0.6, 1) }
  @starting-style { .rosette { scale: 0 } }
}

@media (width < 44rem) {
  .heats { grid-template-columns: repeat(3, minmax(0, 1fr)) }
  .map { height: 2.5rem }

  /* The herd has a slim row of its own, with its map at the side. */
  .heats :global([role="tab"]:last-child) {
    grid-column: 1 / -1;
    grid-template-columns: minmax(0, 1fr) auto 6.5rem;
    align-items: center;
    padding: 0;
  }

  .heats :global([role="tab"]:last-child) .map { margin: 0 }
}
