.desk {
  display: grid;
  grid-template-columns: minmax(0, 1fr);
  gap: 1rem;
  max-width: 90rem;
  margin-inline: auto;
  padding: 1.25rem var(--gutter) 3rem;
}

header {
  display: flex;
  flex-wrap: wrap;
  gap: 1rem;
  align-items: end;
  justify-content: space-between;
}

main { display: grid; grid-template-columns: minmax(0, 1fr); gap: 1rem; }

.brand {
  display: flex;
  gap: 0.4rem;
  align-items: center;
  color: var(--primary-text);
  font-size: 0.8rem;
  font-weight: 600;
  letter-spacing: 0.06em;
  text-transform: uppercase;
}

.example, .put-away {
  padding: 0.5rem 0.85rem;
  border-radius: 8px;
  background: color-mix(in srgb, var(--primary) 11%, var(--table));
  font-size: 0.9rem;
}

.unsorted {
  display: grid;
  gap: 0.5rem;
  padding-block: 3rem;
  border-top: 1px solid var(--border);
  text-align: center;
}

.unsorted ul {
  display: flex;
  flex-wrap: wrap;
  gap: 1rem;
  justify-content: center;
  margin: 1.5rem 0 0;
  padding: 0;
  list-style: none;
}

.unsorted li { width: 10rem; margin: 0; rotate: -1.5deg; }
.unsorted li:nth-child(2n) { rotate: 1deg; }
.unsorted li:nth-child(3n) { rotate: 2deg; }

@media (width < 30rem) {
  header .row { flex: 1 1 100%; justify-content: space-between; }
  header .primary { order: -1; width: 100%; }
}
