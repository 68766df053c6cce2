@import "stet/look";

@palette { color: #1f6f6b; gray: warm }

:root {
  --font-size: 15px;
  --font-heading: "Iowan Old Style", Charter, "Bitstream Charter", Georgia, serif;
  --gutter: clamp(0.75rem, 3vw, 2rem);
  --table: light-dark(#f7f3ea, #12110f);
  --paper: light-dark(#fff, #35312d);
  --rule: light-dark(#eba59b, #8a4f48);
}

html, body { background: var(--table); overflow-wrap: anywhere; }
h1, h2, h3, p { margin-block: 0; }
h1 { font-size: clamp(1.5rem, 4vw, 2rem); }
h2 { font-family: var(--font-heading); font-size: 1.35rem; }
h3 { color: inherit; font-family: var(--font-sans); font-size: 0.95rem; }

/* A menu has one color on every screen, as a wash behind it, a mark to draw with and an ink for text. */
[class*="tone-"] {
  --chroma: 1;
  --wash: light-dark(oklch(0.935 calc(0.04 * var(--chroma)) var(--hue)), oklch(0.29 calc(0.045 * var(--chroma)) var(--hue)));
  --mark: light-dark(oklch(0.6 calc(0.14 * var(--chroma)) var(--hue)), oklch(0.72 calc(0.13 * var(--chroma)) var(--hue)));
  --ink: light-dark(oklch(0.37 calc(0.09 * var(--chroma)) var(--hue)), oklch(0.9 calc(0.06 * var(--chroma)) var(--hue)));
}

.tone-0 { --hue: 80; --chroma: 0.1; }
.tone-1 { --hue: 240; }
.tone-2 { --hue: 45; }
.tone-3 { --hue: 150; }
.tone-4 { --hue: 310; }
.tone-5 { --hue: 95; }
.tone-6 { --hue: 195; }
.tone-7 { --hue: 5; }
.tone-8 { --hue: 275; }

.centered {
  display: grid;
  gap: 1.25rem;
  place-content: center;
  justify-items: center;
  min-height: 100dvh;
  padding: var(--gutter);
}

.two-panes {
  display: grid;
  grid-template-columns: minmax(0, 3fr) minmax(0, 2fr);
  gap: 1.5rem;
  align-items: start;
}

.sheet {
  --background: var(--card);
  display: grid;
  grid-template-columns: minmax(0, 1fr);
  gap: 0.6rem;
  padding: clamp(0.75rem, 2vw, 1.25rem);
  border: 1px solid var(--border);
  border-radius: 12px;
  background: var(--card);
}

.results {
  display: grid;
  grid-template-columns: minmax(0, 1fr);
  gap: 1.25rem;
  margin: 0;
  padding: 0;
}

.index-card {
  padding: 2.2rem 0.5rem 1.4rem;
  border-radius: 6px;
  background: linear-gradient(var(--rule), var(--rule)) 0 1rem / 100% 1.5px no-repeat var(--paper);
  box-shadow: 0 2px 8px #0003;
  font: 1.15rem var(--font-heading);
  text-align: center;
}

/* A large number, and the words that explain it. */
.figure { display: flex; gap: 0.85rem; align-items: center; }

.figure strong {
  flex: none;
  color: var(--primary-text);
  font: 700 2.6rem / 1.1 var(--font-heading);
}

@media (width < 60rem) {
  .two-panes { grid-template-columns: minmax(0, 1fr); }
}
