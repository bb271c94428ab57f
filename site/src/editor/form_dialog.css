.form-dialog { width: min(42rem, 100% - 1.5rem); max-width: none; }
form { gap: 0.65rem; max-width: none; background: inherit; }
form :global(.pair) { display: grid; grid-template-columns: minmax(0, 1fr) minmax(0, 2.2fr); gap: 0.8rem; align-items: end; }
form :global(.chips) { display: grid; gap: 0.35rem; }

/* A long form scrolls under its buttons, which take over the dialog's bottom padding. */
.form-dialog { padding-bottom: 0; scroll-padding-bottom: 5.5rem; }
form > footer { position: sticky; bottom: 0; z-index: 1; padding-bottom: 1rem; background: inherit; }
