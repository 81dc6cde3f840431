.caption { padding: 0.35rem 0.75rem }
.caption b { font-family: var(--font-heading) }

.stage { position: relative }
.stage :global(#field) { height: clamp(19rem, min(100dvh - 24.5rem, 90vw), 46rem) }
