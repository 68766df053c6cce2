.board {
  display: grid;
  grid-template-columns: min(var(--trays-width, 16rem), 45%) minmax(0, 1fr);
  gap: clamp(0.5rem, 2vw, 1.25rem);
  align-items: start;
}

.trays {
  position: sticky;
  top: 0.5rem;
  display: grid;
  grid-template-rows: minmax(0, 3fr);
  grid-auto-rows: minmax(0, 1fr);
  gap: 0.6rem;
  height: var(--trays-height, auto);
  max-height: calc(100dvh - 1rem);
}

.made {
  display: grid;
  grid-template-columns: repeat(auto-fill, minmax(min(13rem, 100%), 1fr));
  gap: 0.6rem;
}

.pile { display: grid; grid-template: auto minmax(0, 1fr) / minmax(0, 1fr); border-radius: 10px; }

.tray {
  border: 1px solid var(--border);
  background: color-mix(in srgb, var(--primary) 9%, var(--table));
}

.column { display: flex; flex-direction: column; background: var(--wash); color: var(--ink); }
.spare { border: 1.5px dashed var(--input); }

header {
  display: flex;
  align-items: center;
  justify-content: space-between;
  min-height: 2.6rem;
  padding: 0.35rem 0.35rem 0;
}

.tray header { padding-inline: 0.75rem; }
.spare header { justify-content: center; }
.count { color: var(--muted-foreground); font-variant-numeric: tabular-nums; }

input {
  min-width: 0;
  width: 100%;
  padding-inline: 0.45rem;
  font-weight: 600;
  text-overflow: ellipsis;
}

input::placeholder { font-weight: 400; }

input:not(:placeholder-shown, :hover, :focus) {
  border-color: transparent;
  background: none;
  box-shadow: none;
  color: inherit;
}

.cards { flex: 1; display: grid; grid-template: minmax(0, 1fr) / minmax(0, 1fr); }

.cards :global(ul) {
  grid-area: 1 / 1;
  display: flex;
  flex-direction: column;
  gap: 0.35rem;
  min-height: 5.5rem;
  margin: 0;
  padding: 0.4rem 0.5rem 1.25rem;
}

.tray :global(ul) { overflow-y: auto; scrollbar-width: thin; }

.cards :global(li) {
  flex: none;
  margin: 0;
  padding: 0.3rem 0.5rem 0.3rem 0.15rem;
  border: 0;
  border-radius: 6px;
  background: var(--paper);
  box-shadow: 0 1px 2px #0003;
  color: var(--foreground);
  cursor: grab;
}

.hint {
  grid-area: 1 / 1;
  place-self: center;
  padding: 0 1rem 1rem;
  color: var(--muted-foreground);
  font-size: 0.85rem;
  text-align: center;
  pointer-events: none;
}

.cards:has(:global(li)) .hint { display: none; }
