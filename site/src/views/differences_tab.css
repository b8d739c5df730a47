.tools { --gap: 0.75rem 1.5rem; }

.overview { display: grid; grid-template-columns: minmax(0, 1fr); column-gap: 1.25rem; }
.overview > section { grid-column: 1; margin-block-end: 0.75rem; padding: 1rem 1.25rem; }
ul { list-style: none; margin: 0.4rem 0 0; padding: 0; }

.matches ul { display: flex; flex-wrap: wrap; gap: 0.4rem 2rem; }
.matches li { display: flex; align-items: center; gap: 0.5rem; }
.matches :global(svg) { color: var(--success); }

@media (width >= 60rem) {
  .overview:has(.subject) { grid-template-columns: minmax(0, 1fr) 23rem; }
}

#selected { border-color: var(--input); box-shadow: 0 2px 10px rgb(0 0 0 / 7%); }

.difference {
  display: flex;
  align-items: center;
  justify-content: space-between;
  gap: 1rem;
  width: calc(100% + 1rem);
  max-width: none;
  margin-inline: -0.5rem;
  padding: 0.35rem 0.5rem;
  border-radius: var(--radius);
  text-align: start;
}

.difference:hover { background: var(--muted); }
.difference[aria-current="true"] { background: var(--selected); }
.difference .badge { flex: none; }
.difference[aria-current="true"] .badge:not(.success) { background: var(--card); }
