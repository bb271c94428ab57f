.control-bar {
  display: flex;
  flex-wrap: wrap;
  align-items: center;
  gap: 0.6rem 1.5rem;
  padding: 0.7rem 1.2rem;
  border: 1px solid var(--border);
  border-radius: 0.9rem;
  background: var(--night);
  color: var(--foreground);
}

.time { display: flex; align-items: center; gap: 0.8rem; --lamp: var(--fine); }
.time.paused { --lamp: var(--held); }
.clock { font: 700 2.3rem/1 var(--font-clock); }
.paused .clock { color: var(--held); }
.lamp { min-width: 4.6rem; color: var(--lamp); font-size: 0.8rem; }
.lamp::before { content: "● " / ""; }

.load { display: grid; gap: 0.3rem; min-width: 8.5rem; font-size: 0.8rem; --pip: var(--team); }
.load.swamped { color: var(--held); --pip: var(--held); }
.pips { display: flex; gap: 3px; }
.pips > i { flex: 1; height: 0.45rem; border-radius: 3px; background: #fff3; transition: background-color 0.3s; }
.pips > .lit { background: var(--pip); }

@media (min-width: 60rem) {
  .control-bar {
    position: sticky;
    top: calc(var(--look-bars) + 0.5rem);
    z-index: 2;
    box-shadow: 0 0 0 0.5rem var(--desk);
  }
}

@media (width < 44rem) {
  .control-bar { column-gap: 0.6rem; padding-inline: 0.8rem; }
  .time, .end { order: -1; }
}
