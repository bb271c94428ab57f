h3 { margin: 0; font: 700 0.95rem var(--font-sans); }
p { margin: 0; font: 1.1rem/1.3 var(--font-heading); }
.row > :global(svg) { color: var(--channel); }
.timing { color: var(--muted-foreground); }
.repeats { color: var(--team); }
.terms { display: flex; flex-wrap: wrap; align-items: center; gap: 0.35rem; }
.terms:empty { display: none; }
.terms > small:not(:first-child) { margin-inline-start: 0.4rem; }
