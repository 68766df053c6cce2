.editor {
  --trays-width: 13rem;
  display: grid;
  grid-template-columns: minmax(0, 1fr) 19rem;
  gap: 1rem 1.25rem;
  align-items: start;
}

header {
  grid-column: 1 / -1;
  display: flex;
  flex-wrap: wrap;
  gap: 0.5rem;
  align-items: end;
  justify-content: space-between;
}

.doubt-note { color: var(--muted-foreground); font-size: 0.75rem; }
.doubt-note :global(.badge) { padding-block: 0; font-size: inherit; }

@media (width < 60rem) {
  .editor { grid-template-columns: minmax(0, 1fr); }
}
