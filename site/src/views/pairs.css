.pair h2 { outline: none; }
.deed { flex: 1; }

/* Beside the map, the details stay in view however far the page is scrolled. For that they have to
   fit the window, less the page's margins, and their column has to go on past the map's last row. */
@media screen and (width >= 60rem) {
  .pairs {
    --tallest: calc(100dvh - 4rem);
    grid-template-rows: auto 1fr;
    /* So the page doesn't shift when one pair's details are shorter than another's. */
    min-height: var(--tallest);
  }

  .pair {
    grid-area: 1 / 2 / 3;
    grid-template-rows: auto auto minmax(3rem, 1fr);
    position: sticky;
    top: 0.5rem;
    max-height: var(--tallest);
    overflow-y: auto;
  }

  .list { overflow-y: auto; scrollbar-width: thin; }
}
