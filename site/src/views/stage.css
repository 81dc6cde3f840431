.caption { padding: 0.35rem 0.75rem }
.caption b { font-family: var(--font-heading) }

/* Each name has room for its icon, so that nothing shifts as the chase goes on. */
#roll { display: grid; grid-template-columns: repeat(6, minmax(0, 5.5rem)); margin: 0; list-style: none }
#roll li { display: flex; align-items: center; gap: 0.2rem; margin: 0 }
#roll .tagged b { text-decoration: line-through }

@media (width < 44rem) {
  #roll { grid-template-columns: repeat(3, minmax(0, 1fr)) }
}

.stage { position: relative }
.stage :global(#field) { height: clamp(19rem, min(100dvh - 24.5rem, 90vw), 46rem) }
