.chart, .legend { print-color-adjust: exact; }

.chart {
  --labels: clamp(6.5rem, 20vw, 12.5rem);
  position: relative;
  padding: 1.5rem 1.6rem 1rem 1rem;
  break-inside: avoid;
}

.axis { position: absolute; inset: 2.1rem 1.6rem 0.8rem calc(1rem + var(--labels)); }
.axis > * { position: absolute; inset-block: 0; }
.tick { border-left: 1px solid var(--border); }
.tick > time { position: absolute; bottom: 100%; translate: -50% -0.2rem; color: var(--muted-foreground); font-size: clamp(0.55rem, 2vw, 0.72rem); }
.skip { background: color-mix(in srgb, var(--foreground) 6%, transparent); }

h3 { margin: 0.7rem 0 0.2rem; font: 700 0.85rem var(--font-sans); }
.lane { display: grid; grid-template-columns: var(--labels) 1fr; align-items: center; min-height: 1.45rem; }
.lane:hover { background: color-mix(in srgb, var(--team) 7%, transparent); }
.lane > span { padding: 0.1rem 0.7rem 0.1rem 0; color: var(--muted-foreground); font-size: 0.8rem; line-height: 1.1; }
.track { position: relative; display: flex; align-items: center; height: 1.1rem; }

.track > i { position: absolute; min-width: 2px; height: 100%; border-radius: 3px; container-type: inline-size; }
.track b { display: block; overflow: hidden; padding-inline: 0.55rem 0.1rem; font: 600 0.7rem/1.1rem var(--font-sans); text-overflow: ellipsis; white-space: nowrap; }

/* A bar that's too short for its words leaves them to the tooltip. */
@container (max-width: 2.3rem) {
  .track b { display: none; }
}

.shape-fine { background: color-mix(in srgb, var(--fine) 16%, var(--paper)); color: var(--fine); }
.shape-trouble { background: color-mix(in srgb, var(--trouble) 90%, var(--paper)); color: var(--paper); }
.shape-unread { background: repeating-linear-gradient(135deg, #e0a030 0 2px, transparent 2px 5px); }
.shape-response { background: var(--team); color: var(--paper); }
.shape-unanswered { background: color-mix(in srgb, var(--team) 10%, transparent); border: 1px dashed var(--team); }
.shape-heard { background: var(--foreground); clip-path: circle(); }
.shape-acted { background: var(--team); clip-path: polygon(50% 0, 100% 50%, 50% 100%, 0 50%); }

.shape-pulled {
  background: var(--muted-foreground);
  clip-path: polygon(15% 0, 50% 35%, 85% 0, 100% 15%, 65% 50%, 100% 85%, 85% 100%, 50% 65%, 15% 100%, 0 85%, 35% 50%, 0 15%);
}

.track > .point { z-index: 1; min-width: 0.7rem; height: 0.7rem; translate: -50%; }

.lane.news { margin-top: 1rem; }
.lane.news > h3 { margin: 0; }

.pin {
  position: absolute;
  display: grid;
  padding: 0.22rem;
  border: 1px solid var(--paper);
  border-radius: 50%;
  background: var(--channel);
  color: var(--paper);
  translate: -50%;
}

@media (width < 44rem) {
  .pin { padding: 0.3rem; }
  .pin > :global(svg) { display: none; }
}

.legend { display: flex; flex-wrap: wrap; gap: 0.3rem 1.1rem; margin: 0.7rem 0 0; padding: 0; font-size: 0.8rem; }
.legend > li { display: flex; align-items: center; gap: 0.35rem; margin: 0; color: var(--muted-foreground); }
.legend i { width: 1.2rem; height: 0.7rem; border-radius: 2px; }
.legend .point { width: 0.7rem; }
