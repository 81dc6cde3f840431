ol { columns: 15rem; margin: 0; padding: 0; list-style: none }
li { margin: 0 }
button { color: var(--foreground); font-weight: 400 }
button[aria-current="true"] { background: var(--accent) }
