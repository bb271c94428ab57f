@import "stet/look";

@palette { color: #c2410c; gray: warm }

:root {
  --radius: 0.55rem;
  --font-heading: "Iowan Old Style", Charter, Georgia, "Liberation Serif", serif;
  --font-clock: ui-monospace, "SF Mono", Consolas, "DejaVu Sans Mono", monospace;
  --night: #1c1917;
}

/* These are declared again under .dark, so that they follow a part of the page that's always dark. */
:root, .dark {
  --desk: light-dark(#f6f2ea, #14130f);
  --secondary: light-dark(#eee8db, #322d28);
  --paper: light-dark(#fffefb, #24211c);
  --fine: light-dark(#17734a, #5fd39a);
  --trouble: light-dark(#b92d2d, #ff8c82);
  --held: light-dark(#8f5d00, #f3bd52);
  --team: light-dark(#2853b8, #8fb2ff);
}

@media screen {
  body, .shell, .shell > main { background: var(--desk); }
}

@media print {
  .screen-only { display: none; }
}

main { overflow-wrap: anywhere; }
time { font-family: var(--font-clock); font-size: 0.9em; white-space: nowrap; }

.eyebrow {
  margin: 0;
  color: var(--muted-foreground);
  font: 700 0.74rem/1.4 var(--font-sans);
  letter-spacing: 0.09em;
  text-transform: uppercase;
}

.panel {
  margin: 0;
  padding: 0.3rem 0.9rem;
  border: 1px solid var(--border);
  border-radius: 0.75rem;
  background: var(--paper);
  list-style: none;
}

.panel > li { display: flex; align-items: baseline; gap: 0.6rem; margin: 0; padding-block: 0.42rem; }
.panel > li + li { border-top: 1px solid var(--border); }
.panel small { display: block; color: var(--muted-foreground); }

/* One of a fact's two states. The mark tells them apart without color. */
.state {
  --tone: var(--fine);
  padding: 0.1rem 0.55rem;
  border-radius: 0.8rem;
  background: color-mix(in srgb, var(--tone) 12%, transparent);
  color: var(--tone);
  font-size: 0.8rem;
  font-weight: 600;
  transition: color 0.4s, background-color 0.4s;
}

.state::before { content: "✓ " / ""; }
.state.trouble { --tone: var(--trouble); }
.state.trouble::before { content: "▲ " / ""; font-size: 0.8em; }

.channel-alert { --channel: var(--trouble); }
.channel-customer { --channel: light-dark(#a8327d, #f59ad0); }
.channel-colleague { --channel: var(--team); }
.channel-social { --channel: light-dark(#6d3fc4, #bda2ff); }
.channel-vendor { --channel: var(--held); }
.channel-finding { --channel: light-dark(#0b6f78, #62d0d9); }

/* An index card, with a ruled line under its heading. */
.cue-card {
  display: grid;
  gap: 0.9rem;
  padding: 1rem 1.4rem 1.2rem;
  border: 1px solid var(--border);
  border-radius: 0.5rem;
  background: var(--paper);
  box-shadow: 0 1px 2px #0001, 0 12px 24px -14px #0005;
}

.cue-card > header {
  display: flex;
  flex-wrap: wrap;
  align-items: center;
  gap: 0.5em;
  padding-bottom: 0.6em;
  border-bottom: 2px solid;
  color: var(--channel, var(--primary-text));
}

.cue-card > header > span { color: var(--muted-foreground); }

.cue-card > blockquote {
  margin: 0;
  padding: 0;
  border: 0;
  color: var(--foreground);
  font: var(--words-size, 1.55rem) / 1.3 var(--font-heading);
  white-space: pre-line;
}

@media (prefers-reduced-motion: no-preference) {
  .cue-card { animation: deal 0.25s ease-out; }
}

@keyframes deal {
  from { opacity: 0; translate: 0 0.6rem; }
}
