.event { display: flex; align-items: start; margin: 0 0 0.6rem; padding: 0.8rem 0.6rem 0.8rem 1.1rem; }
.details { display: grid; flex: 1; gap: 0.2rem; min-width: 0; }
.details h3 { font-size: 1rem; }
.details p { display: grid; grid-template-columns: auto 1fr; gap: 0.5rem; margin: 0; }
.details p :global(svg) { margin-block-start: 0.2em; color: var(--side, var(--muted-foreground)); }
