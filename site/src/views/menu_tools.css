.tools { display: flex; flex-wrap: wrap; gap: 0.25rem; padding: 0.15rem 0.5rem 0; }

.tools > :global(button) {
  padding-inline: 0.35rem;
  border: 1px solid color-mix(in srgb, var(--ink) 30%, transparent);
  color: inherit;
  font-size: 0.75rem;
}

.people { margin-inline-start: auto; padding-inline-start: 1rem; white-space: nowrap; }
