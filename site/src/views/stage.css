.stage { position: relative }

.stage :global(#field) { height: clamp(19rem, 100dvh - 23.5rem, 46rem) }

.caption {
  position: absolute;
  inset: 0.6rem auto auto 0.6rem;
  max-width: calc(100% - 1.2rem);
  padding: 0.3rem 0.7rem;
  border-radius: 0.5rem;
  background: rgb(13 25 24 / 0.85);
}

.caption b { font-family: var(--font-heading) }
