.offered { outline: none; }
.hint { margin: 0; color: var(--muted-foreground); }
.hint > * { margin-inline-end: 0.5rem; }
