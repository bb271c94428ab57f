.form-dialog { width: min(42rem, 100% - 1.5rem); max-width: none; }
form { max-width: none; }
form :global(.pair) { display: grid; grid-template-columns: minmax(0, 1fr) minmax(0, 2.2fr); gap: 0.8rem; }
form :global(.chips) { display: grid; gap: 0.35rem; }
