.heatmap { --side: 1.45rem; display: grid; gap: 1px; padding: 2px; overflow-x: auto; }
.step { display: flex; gap: 1px; line-height: var(--side); }

/* The two ranges of color skip the middle one, on which neither dark nor light text can be read. */
.square {
  flex: none;
  width: var(--side);
  border-radius: 3px;
  background: color-mix(in srgb, var(--primary) calc(var(--share) * 0.9), var(--muted));
  font-size: 0.68rem;
  text-align: center;
  cursor: pointer;
}

.square.strong {
  background: color-mix(in srgb, var(--primary) calc(55% + var(--share) * 0.45), var(--muted));
  color: var(--primary-foreground);
}

.square:hover, .square.picked { z-index: 1; outline: 2px solid var(--foreground); }

.name {
  padding-inline: 0.45rem;
  border-radius: 3px;
  background: var(--wash);
  color: var(--ink);
  font-size: 0.85rem;
  white-space: nowrap;
}

.name.picked { background: var(--ink); color: var(--wash); }
