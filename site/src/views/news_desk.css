.offered { outline: none; }
.hint { margin: 0; color: var(--muted-foreground); }
.hint > * { margin-inline-end: 0.5rem; }
.kept-back > li { align-items: center; }
.kept-back :global(svg) { color: var(--held); }
.withdrawn { text-decoration: line-through; }
