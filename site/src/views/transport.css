.transport {
  display: flex;
  align-items: center;
  flex-wrap: wrap;
  gap: 0.35rem;
  padding: 0.5rem 0.75rem;
}

#time { margin-inline: 0.25rem auto; white-space: nowrap }

.legend { color: var(--muted-foreground); font-size: 0.75rem }
.legend span { margin-right: 0.75rem; padding-left: 0.35rem; border-left: 0.85rem solid }
.legend .skidding { border-color: #ff6b57 }
.legend .unseen { border-color: #2c3550 }
.legend .previous { border: 0 }
.legend .previous::before { content: "••• " }

@media (width < 72rem) {
  .legend { flex-basis: 100%; order: 1 }
}
