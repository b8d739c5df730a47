h1, .tools, .period, .period label { display: flex; align-items: center; gap: 0.5rem; }
h1 { margin: 0; }
h1 :global(svg) { color: var(--director); }

.period { position: relative; max-width: none; flex-direction: row; }
.period label { color: var(--muted-foreground); font-weight: normal; white-space: nowrap; }
.period input { width: auto; background: var(--card); color: var(--foreground); }
.period small { position: absolute; inset: 100% 0 auto; }

@media (width < 40rem) {
  .tools { display: contents; }
  .masthead { column-gap: 0; }
  .masthead h1 { flex: 1; font-size: 1rem; }
  .period { display: grid; grid-template-columns: repeat(2, minmax(0, 1fr)) auto; }
  .period { order: 1; flex: 100%; align-items: end; }
  .period button { align-self: end; }
  .period label { display: grid; gap: 0.1rem; }
  .period input { width: 100%; min-width: 0; padding-inline: 0.4rem; }
  .period small { position: static; grid-column: 1 / -1; }
}
