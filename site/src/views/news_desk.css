.offered { display: grid; gap: 0.8rem; outline: none; }
.offered:empty { margin-top: -0.6rem; }
.hint { margin: 0; color: var(--muted-foreground); }
.hint > * { margin-inline-end: 0.5rem; }
.kept-back > li { align-items: center; }
.kept-back :global(svg) { color: var(--held); }
.withdrawn { text-decoration: line-through; }

.lull {
  display: grid;
  justify-items: center;
  gap: 0.4rem;
  padding: 1.6rem 1rem;
  border: 2px dashed color-mix(in srgb, var(--muted-foreground) 30%, transparent);
  border-radius: 0.75rem;
  text-align: center;
}

.lull > p { margin: 0; font: 1.4rem var(--font-heading); }
.lull > .row { justify-content: center; margin-top: 0.6rem; --gap: 1rem; }
