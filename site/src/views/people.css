.people {
  display: grid;
  grid-template-columns: repeat(auto-fill, minmax(min(30rem, 100%), 1fr));
  gap: 1rem;
}

article { align-content: start; }

header {
  display: grid;
  grid-template-columns: auto minmax(0, 1fr) auto;
  gap: 0.75rem;
  align-items: center;
}

dl {
  display: grid;
  grid-template-columns: min(8rem, 30%) minmax(0, 1fr);
  gap: 0;
  margin: 0;
  font-size: 0.85rem;
}

dt, dd { margin: 0; padding-block: 0.4rem; border-top: 1px solid var(--border); }
dt { padding-inline-end: 0.5rem; color: var(--foreground); font-weight: 600; }
dt.aside { color: var(--muted-foreground); font-style: italic; font-weight: 400; }

.tiles { display: flex; flex-wrap: wrap; gap: 0.25rem; align-items: start; }
.tile { padding: 0.1rem 0.45rem; border-radius: 4px; background: var(--wash); color: var(--ink); }
.legend { font-weight: 600; }

.menu-number {
  margin-inline-start: -0.3rem;
  padding-inline: 0.3rem;
  border-radius: 3px;
  background: var(--ink);
  color: var(--wash);
  font-size: 0.75rem;
  white-space: nowrap;
}
