.note {
  display: grid;
  justify-items: start;
  gap: 0.35rem;
  padding: 0.75rem 0.9rem;
  border-radius: 0.75rem;
  background: #f6e9c8;
  color: #2b2118;
  --muted-foreground: #9b2f23;
}

.triumph { background: linear-gradient(135deg, #fff0b8, var(--brass)) }

h2 { color: #9b2f23 }
button, button:hover { background: #9b2f23; color: #fff3d6 }
details { padding: 0; border: 0 }
summary { gap: 0.5rem; width: fit-content; margin: 0; padding: 0; color: #9b2f23; font-weight: 600 }
