.items :global(ul) { display: grid; gap: 0.5rem; }

.items :global(li) {
  display: flex;
  align-items: center;
  gap: 0.5rem;
  padding: 0.7rem 0.6rem;
  border: 1px solid var(--border);
  border-radius: 0.75rem;
  background: var(--paper);
}

.summary { display: grid; flex: 1; gap: 0.35rem; min-width: 0; }
.tools { display: flex; }

@media (max-width: 40rem) {
  .tools { flex-direction: column; }
}
