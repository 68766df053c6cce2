.desk { display: grid; grid-template-columns: minmax(0, 1fr); gap: 1rem; max-width: 90rem; margin-inline: auto; padding: 1.25rem var(--gutter) 3rem; }
header { display: flex; flex-wrap: wrap; gap: 1rem; align-items: end; justify-content: space-between; }
main { display: grid; grid-template-columns: minmax(0, 1fr); gap: 1rem; }
.brand { display: flex; gap: 0.4rem; align-items: center; color: var(--primary-text); font-size: 0.8rem; font-weight: 600; letter-spacing: 0.06em; text-transform: uppercase; }
