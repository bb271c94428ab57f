.briefing {
  display: grid;
  grid-template-columns: repeat(auto-fit, minmax(min(24rem, 100%), 1fr));
  gap: 2.25rem 3.5rem;
  align-items: center;
  align-content: start;
  width: min(73.5rem, 100%);
  margin-inline: auto;
  padding: clamp(1.5rem, 3vw, 2.75rem) 1.25rem;
}

h1 { margin-block: 0.4rem 1.4rem; font-size: clamp(2rem, 4.5vw, 3rem); line-height: 1.05; }
ol { display: grid; gap: 0.7rem; margin-block: 0 1.6rem; padding-inline-start: 1.3rem; font-size: 1rem; }
li { color: var(--muted-foreground); }
li > strong { display: block; color: var(--foreground); }
li::marker { color: var(--primary-text); font-weight: 700; }
.row > * { min-height: 2.8rem; padding-inline: 1.3rem; font-size: 1rem; }
.cue-card { rotate: 1deg; --words-size: clamp(1.2rem, 2.5vw, 1.55rem); }
.forecast { grid-column: 1 / -1; --gap: 0.6rem; }
