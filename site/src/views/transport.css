.transport {
  display: flex;
  align-items: center;
  gap: 0.6rem;
  padding: 0.5rem 0.75rem;
}

#time { min-width: 3.2rem; white-space: nowrap }
