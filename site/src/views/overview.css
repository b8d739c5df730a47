.overview { display: grid; grid-template-columns: minmax(0, 1fr); column-gap: 1.25rem; }
.overview > section { grid-column: 1; margin-block-end: 0.75rem; padding: 1rem 1.25rem; }
ul { list-style: none; margin: 0.4rem 0 0; padding: 0; }

.matches ul { display: flex; flex-wrap: wrap; gap: 0.4rem 2rem; }
.matches li { display: flex; align-items: center; gap: 0.5rem; }
.matches :global(svg) { color: var(--success); }
