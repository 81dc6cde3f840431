header {
  display: flex;
  align-items: baseline;
  justify-content: space-between;
  margin-bottom: 0.25rem;
}

#prompt { color: var(--muted-foreground); font-size: 0.8rem }

#board { position: relative; container-type: inline-size; user-select: none }

svg { position: absolute; inset: 0; width: 100%; overflow: visible; pointer-events: none }
path { fill: none }

/* On a phone the board is drawn smaller, and its words shrink with it. */
.terminal {
  position: absolute;
  left: 0;
  display: grid;
  place-content: center start;
  gap: 0;
  height: 18%;
  padding: 0 0.7em;
  translate: 0 -50%;
  border: 1px solid var(--border);
  border-radius: 0.5rem;
  background: var(--well);
  font-size: min(0.875rem, 4.1cqi);
  line-height: 1.15;
  white-space: nowrap;
  cursor: grab;
  touch-action: none;
}

.terminal.motor { right: 0; left: auto; padding-left: 1em }
.terminal:hover { background: var(--accent) }
.terminal.inviting { border: 1px dashed var(--brass) }
.terminal[aria-pressed="true"] { border-color: var(--brass); background: var(--accent) }

.socket { fill: var(--well); stroke: #c99a3c; stroke-width: 3 }
.loose { stroke: var(--foreground); stroke-width: 3; stroke-linecap: round }
