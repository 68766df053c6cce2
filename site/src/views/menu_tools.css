.tools { display: flex; flex-wrap: wrap; justify-content: space-between; padding-inline: 0.45rem; }

.tools > :global(button) {
  gap: 0.15rem;
  padding-inline: 0.35rem;
  color: inherit;
  font-size: 0.8rem;
}
