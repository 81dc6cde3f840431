figure {
  position: absolute;
  bottom: 0.6rem;
  margin: 0;
  overflow: hidden;
  border-radius: 0.5rem;
  background: rgb(13 25 24 / 0.85);
}

figcaption { margin: 0; color: var(--muted-foreground); font-size: 0.75rem }
b { color: var(--foreground) }

.eye { left: 0.6rem; width: min(13rem, 42%); padding: 3px 3px 0; text-align: center }
.eye :global(#eye) { height: 2.75rem; border-radius: 0.35rem }

.grip { right: 0.6rem; display: grid; grid-template-columns: 4rem 4.9rem; align-items: center }
.grip :global(#grip) { height: 4rem }
.grip figcaption { display: grid; padding-left: 0.2rem; line-height: 1.3; white-space: nowrap }
