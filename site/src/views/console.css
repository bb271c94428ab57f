.console {
  display: grid;
  gap: 1.25rem;
  align-content: start;
  width: min(92rem, 100%);
  margin-inline: auto;
  padding: 1rem 1.25rem 3rem;
  outline: none;
}

.desks { display: grid; gap: 1.75rem; grid-template-columns: minmax(0, 1fr); }
.desk { display: flex; flex-direction: column; gap: 1.5rem; }
.desk > :global(section) { display: flex; flex-direction: column; gap: 0.6rem; }

@media (min-width: 44rem) {
  .desks { grid-template-columns: minmax(0, 1.5fr) minmax(0, 1fr); }
}

@media (min-width: 64rem) {
  .desks { grid-template-columns: minmax(0, 1.9fr) repeat(2, minmax(0, 1fr)); }
}

/* In a single column, the actions are wanted sooner than the notes. */
@media (width < 44rem) {
  .desk { display: contents; }
  .desk > :global(.notebook) { order: 1; }
}
