.open-clue { display: grid; gap: 0.35rem; padding: 0.7rem 0.9rem; }
header :global(svg) { color: var(--channel); }
p { margin: 0; font: 1.05rem/1.3 var(--font-heading); }
.stopwatch { color: var(--team); font-size: 1.25rem; font-weight: 700; }
footer > small { flex: 1 1 16rem; }
header { flex-wrap: nowrap; }
header > span { white-space: nowrap; }
