aside { position: sticky; top: 0.5rem; }
ul { display: grid; gap: 0.65rem; margin: 0; padding: 0; list-style: none; }

.fit {
  display: grid;
  grid-template-columns: minmax(0, 1fr) auto;
  gap: 0.15rem 0.5rem;
  margin: 0;
  font-variant-numeric: tabular-nums;
}

.track {
  grid-column: 1 / -1;
  position: relative;
  height: 0.45rem;
  border-radius: 1rem;
  background: var(--accent);
}

.bar { height: 100%; border-radius: inherit; background: var(--primary); transition: width 0.3s; }

.tick {
  position: absolute;
  inset-block: -0.2rem;
  width: 2px;
  margin-left: -1px;
  background: var(--foreground);
}

.gain { font-size: 0.85rem; font-weight: 600; }
.note { margin-top: 0.4rem; font-size: 0.8rem; }
