.stage { position: relative }

.stage :global(#field) { height: clamp(19rem, 100dvh - 23.5rem, 46rem) }
