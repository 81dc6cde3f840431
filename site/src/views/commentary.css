ol { columns: 15rem; margin: 0; padding: 0; list-style: none }
li { margin: 0; break-inside: avoid }
button { color: var(--foreground); font-weight: 400 }

/* A line about dithering is too long for one row. */
button { align-items: baseline; height: auto; padding-block: 0.3rem; text-align: start; white-space: normal }
span { flex: none }
button[aria-current="true"] { background: var(--accent) }
