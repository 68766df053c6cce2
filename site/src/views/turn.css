.turn {
  --trays-height: max(20rem, 100dvh - 10rem);
  display: grid;
  grid-template-columns: minmax(0, 1fr);
  gap: 1rem;
  padding: 1rem var(--gutter);
}

header {
  display: flex;
  flex-wrap: wrap;
  gap: 0.5rem 1rem;
  align-items: center;
  justify-content: space-between;
}

h1 { font-size: clamp(1.3rem, 4vw, 1.7rem); }
.centered > :is(h1, p) { text-align: center; }

.progress {
  width: 9rem;
  gap: 0.25rem;
  color: var(--muted-foreground);
  font-size: 0.85rem;
  font-weight: 400;
}

@media (width < 48rem) {
  .turn { --trays-height: max(20rem, 100dvh - 13.5rem); }
  .row, .progress { flex: 1 1 auto; }
}
