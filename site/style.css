@import "stet/look";

@palette { color: #f7b92e }

/* The page is a tin toy's box: dark green enamel, cream lettering and brass. */
:root, .dark {
  --font-heading: "Rockwell", "Roboto Slab", Georgia, "DejaVu Serif", serif;
  --background: #12211f;
  --card: #1a2f2c;
  --popover: #1f3734;
  --muted: #24403c;
  --accent: #2b4a46;
  --border: #33524d;
  --foreground: #f8efd9;
  --muted-foreground: #adc2b9;
  --brass: #f7b92e;
  --well: #0d1918;
}

main {
  max-width: 96rem;
  margin: 0 auto;
  padding: 0.75rem 1.25rem 3rem;
}

canvas { display: block; width: 100% }

.masthead {
  display: flex;
  flex-wrap: wrap;
  align-items: center;
  gap: 0.25rem 1rem;
  margin-bottom: 0.75rem;

  h1 { color: var(--brass); font-size: 1.75rem; text-shadow: 2px 2px 0 #a8372a }
  p { color: var(--muted-foreground) }
}

#field { height: 700px }
