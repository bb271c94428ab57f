.panel { padding: 0.6rem 0.4rem 0.4rem; }
h3 { margin: 0 0.5rem 0.2rem; color: var(--team); font: 700 0.85rem var(--font-sans); }

.takings { display: flex; align-items: end; }
.takings > div { flex: 1; min-width: 0; }
.takings > button { flex: none; margin: 0 0.3rem 0.25rem 0; }

.action {
  display: flex;
  align-items: center;
  gap: 0.6rem;
  padding: 0.45rem 0.5rem;
  border-radius: 0.45rem;
  font-weight: 400;
  cursor: pointer;
}

.action:hover { background: var(--desk); }
.action > input { margin: 0; }
.action > span { flex: 1; }
.taken { color: var(--muted-foreground); }
