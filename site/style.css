@import "stet/look";

@palette { color: #f7b92e }

/* The page is a tin toy's box: dark green enamel, cream lettering and brass. It's light only on paper. */
:root, .dark {
  --font-heading: "Rockwell", "Roboto Slab", Georgia, "DejaVu Serif", serif;
  --background: light-dark(white, #12211f);
  --card: light-dark(white, #1a2f2c);
  --popover: light-dark(white, #1a2f2c);
  --muted: light-dark(white, #1a2f2c);
  --secondary: light-dark(white, #223d39);
  --accent: light-dark(white, #223d39);
  --border: #33524d;
  --foreground: light-dark(black, #f8efd9);
  --muted-foreground: light-dark(black, #adc2b9);
  --input: light-dark(#767676, #748c84);
  --chart-4: light-dark(#555, #adc2b9);
  --chart-5: light-dark(#555, #f8efd9);
  --brass: #f7b92e;
  --well: #0d1918;
}

main {
  max-width: 96rem;
  margin: 0 auto;
  padding: 0.75rem 1.25rem 3rem;
}

h1, h2, h3, p { margin: 0 }
h2 { font-family: var(--font-heading); font-size: 1rem }
canvas { display: block; width: 100% }

.masthead {
  display: flex;
  flex-wrap: wrap;
  align-items: center;
  gap: 0.25rem 1rem;
  margin-bottom: 0.75rem;

  h1 { color: var(--brass); font-size: 1.75rem; text-shadow: 2px 2px 0 #a8372a }
  p { flex: 1; color: var(--muted-foreground) }
}

.table-top {
  display: grid;
  grid-template-columns: minmax(0, 1fr) 24rem;
  grid-template-rows: auto 1fr;
  align-items: start;
  gap: 0.6rem 1rem;
}

.bench { grid-row: span 2 }
.arena, .bench, .records { display: grid; grid-template-columns: minmax(0, 1fr); gap: 0.6rem }

.plate {
  padding: 0;
  overflow: hidden;
  border: 1px solid var(--border);
  border-radius: 0.75rem;
  background: var(--card);
}

.padded { padding: 0.75rem }
.padded > h2 { margin-bottom: 0.4rem }

.launch {
  display: flex;
  align-items: center;
  gap: 1rem;

  button {
    flex: 1;
    min-height: 3rem;
    background: var(--brass);
    color: #2b2118;
    font: 700 1.05rem var(--font-heading);
    box-shadow: 0 3px 0 #a8372a;
  }

  button:hover { background: #ffcd57 }
  button:active { translate: 0 2px; box-shadow: 0 1px 0 #a8372a }
  b { color: var(--brass); font: 700 1.6rem/1 var(--font-heading) }
  #herd-score { min-width: 6.5rem; color: var(--muted-foreground); font-size: 0.8rem }
}

/* Toasts go over the masthead, and keep to the left of the workbench, which has the note. */
.toasts { --toasts-inset: -0.35rem max(26.25rem, 50vw - 21.75rem) auto auto }

@media (width < 60rem) {
  /* The workbench is far below the picture, so Release stays at the foot of the screen. */
  .launch {
    position: fixed;
    inset: auto 0 0;
    z-index: 5;
    padding: 0.4rem max(0.6rem, 50vw - 15rem) 0.6rem;
    border-top: 1px solid var(--border);
    background: var(--background);
  }

  .toasts { --toasts-inset: auto 0.6rem 4.6rem auto }
  html { scroll-padding-bottom: 4.25rem }
  main { padding: 0.75rem 0.6rem 5rem }
  .table-top { grid-template-columns: minmax(0, 1fr) }
  .bench { width: min(100%, 30rem); margin-inline: auto }
}

@media (width < 44rem) {
  .masthead { column-gap: 0 }
  .masthead h1 { flex: 1; font-size: 1.5rem }
  .masthead p { flex-basis: 100%; order: 1 }
}
