.findings { display: grid; gap: 0.6rem; align-content: start; }
.findings ul { display: grid; gap: 0.4rem; margin: 0 0 0.75rem; padding: 0; list-style: none; }

.group, .doubt {
  display: grid;
  grid-template-columns: minmax(0, 1fr) auto;
  gap: 0.1rem 0.75rem;
  align-items: baseline;
  margin: 0;
  padding: 0.55rem 0.85rem;
  border-radius: 8px;
}

.group { background: var(--wash); color: var(--ink); }
.doubt { border: 1px dashed var(--input); }
.doubt .topics { color: var(--muted-foreground); }
.topics { grid-column: 1 / -1; }
.topics, .agreement { font-size: 0.85rem; }
