li { break-inside: avoid; }
time { flex: 0 0 2.6rem; color: var(--muted-foreground); text-align: end; }
strong { flex: 0 0 4.4rem; color: var(--strand); font-size: 0.78rem; }
.strand-news { --strand: var(--primary-text); }
.strand-team { --strand: var(--team); font-weight: 600; }
.strand-system { --strand: var(--foreground); }
.strand-backstage { --strand: var(--muted-foreground); color: var(--muted-foreground); }
.strand-note { --strand: var(--held); }
.strand-note > span { font-style: italic; }
