.wires { display: flex; flex-wrap: wrap; align-items: center; gap: 0.3rem; margin-block: 0.6rem }
.wires button { border: 1px solid var(--border); border-radius: 1rem; background: none }
.wires button[aria-pressed="true"] { border-color: currentColor; background: var(--well) }

#wire-count { margin-left: auto; color: var(--muted-foreground) }

.tuner {
  display: grid;
  gap: 0.35rem;
  padding: 0.6rem 0.75rem;
  border-radius: 0.5rem;
  background: var(--well);
}

/* There's room for two lines, so that the sliders stay put when the sentence changes. */
.effect { display: flex; align-items: center; justify-content: space-between; gap: 0.5rem; min-height: 2lh }
.effect button { flex: none }

label { display: grid; grid-template-columns: 4rem minmax(0, 1fr) 3.2rem; align-items: center }
label > * { grid-column: auto }
.slider { width: 100% }
.number { text-align: end }
