.room {
  display: grid;
  gap: 2rem;
  align-content: start;
  min-height: 100dvh;
  padding: 3vw 5vw;
  background: var(--desk);
  color: var(--foreground);
}

.room > header { --gap: 1rem; }
h1 { margin: 0; font-size: clamp(1.4rem, 2.6vw, 3rem); }
.clock { font: 700 clamp(2rem, 5vw, 6rem) / 1 var(--font-clock); }
.briefing { max-width: 28em; font: clamp(1.4rem, 3.2vw, 4rem) / 1.35 var(--font-heading); white-space: pre-line; }

.heard { display: grid; grid-template-columns: repeat(auto-fill, minmax(min(22rem, 100%), 1fr)); gap: 1.2rem; --words-size: 1.3rem; }
.heard > div { display: grid; }
.heard > :first-child { grid-column: 1 / -1; font-size: 1.3rem; --words-size: clamp(1.6rem, 3.8vw, 4.5rem); }
