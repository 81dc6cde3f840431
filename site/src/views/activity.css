path { fill: none }

/* The sleeve is wider than the wire, to be easy to hit. */
.sleeve { stroke: transparent; stroke-width: 14; pointer-events: stroke; cursor: pointer }
.cable:hover .sleeve, .selected .sleeve { stroke: rgb(255 255 255 / 0.12) }
.reversed { stroke-dasharray: 7 4 }

.bead { fill: currentColor; stroke: currentColor; stroke-width: 1.5 }
.bead.negative { fill: var(--well) }

small { color: var(--muted-foreground); font-size: 0.82em }

/* The bar grows from the middle of the terminal's lower edge. */
.meter {
  position: absolute;
  inset: auto 0.4rem 1px 50%;
  height: 3px;
  transform-origin: left;
  background: var(--foreground);
}
