.chooser { gap: 0.4rem 0.5rem; }

.chooser > :global(button) {
  justify-content: center;
  width: auto;
  padding-inline: 0.8rem;
  border: 1px solid var(--input);
  background: var(--card);
  font-variant-numeric: tabular-nums;
}

.chooser > :global(button:is([aria-pressed="true"], .chosen)) {
  border-color: var(--primary);
  background: var(--primary);
  color: var(--primary-foreground);
}

/* Sliding changes these two labels, which mustn't move the slider from under the pointer. */
.chooser > :global(.numbers) { justify-content: space-between; width: 12.5em; }
.cut { width: 8.5em; }

.slider { width: 12rem; }
.offer { font-variant-numeric: tabular-nums; }
.notice { font-weight: 600; }
