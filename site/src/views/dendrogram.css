.dendrogram {
  --labels: clamp(9.5rem, 30vw, 13rem);
  display: grid;
  grid-template-columns: var(--labels) minmax(0, 1fr) 0.5rem;
  position: relative;
}

label {
  display: block;
  align-self: center;
  padding-inline-end: 1rem;
  text-align: end;
  font-weight: 400;
}

/* The slider stops at 5%, and its thumb has to sit on the dashed line. */
.slider { max-width: none; width: calc(95% + 1rem); margin: 0.5rem -0.5rem; }
.uncut label { color: var(--muted-foreground); }
.last-join { font-size: 0.85rem; }

.leaves {
  grid-area: 2 / 1 / 3 / 4;
  margin: 0;
  padding: 0;
  list-style: none;
  border-radius: 8px;
  overflow: hidden;
}

.leaves li {
  position: relative;
  margin: 0;
  height: 1.6rem;
  line-height: 1.6rem;
  background: var(--wash);
  color: var(--ink);
  transition: background 0.2s;
}

.leaves li.tone-0 { background: none; font-style: italic; }

.leaves li::after {
  content: "";
  position: absolute;
  top: calc(50% - 3.5px);
  left: calc(var(--labels) - 3.5px);
  width: 7px;
  height: 7px;
  border-radius: 50%;
  background: var(--mark);
}

.leaves span {
  display: block;
  width: var(--labels);
  padding-inline: 0.4rem 0.8rem;
  overflow: hidden;
  text-align: end;
  text-overflow: ellipsis;
  white-space: nowrap;
}

svg { grid-area: 2 / 2 / 3 / 3; position: absolute; width: 100%; height: 100%; overflow: visible; }

.branch, .cut {
  fill: none;
  vector-effect: non-scaling-stroke;
  stroke-linejoin: round;
  stroke-linecap: round;
}

.branch { stroke: var(--mark); stroke-width: 2.5; transition: stroke 0.2s; }
.branch.tone-0 { stroke-width: 1.25; }
.branch:hover { stroke-width: 4; }
.cut { stroke: var(--foreground); stroke-width: 1.5; stroke-dasharray: 3 5; }

.ticks, .axis { font-size: 0.8rem; color: var(--muted-foreground); }
.ticks { grid-area: 3 / 2; position: relative; height: 1.6rem; border-top: 1px solid var(--input); }

.ticks span {
  position: absolute;
  padding-top: 0.35rem;
  background: linear-gradient(var(--input), var(--input)) top / 1px 0.3rem no-repeat;
  white-space: nowrap;
  translate: -50%;
}

.axis { grid-area: 4 / 2; display: flex; justify-content: space-between; }

@media (width < 42rem) {
  .leaves, label { font-size: 0.8rem; }
  .ticks span:nth-child(even) { display: none; }
}
