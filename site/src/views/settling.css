.panel { display: grid; gap: 0.7rem; margin-block-end: 0.75rem; padding: 1rem 1.25rem; }
.panel:focus { outline: none; }

/* On a phone, the panel follows the selected card. With room, it stays in view beside them all. */
@media (width >= 60rem) {
  .panel { position: sticky; top: 1rem; grid-column: 2; grid-row: 1 / span 999; align-self: start; }
  .panel { max-height: calc(100dvh - 2rem); overflow-y: auto; }
}

.stepper { display: flex; align-items: center; }
.stepper hgroup { flex: 1; }
.stepper p { margin: 0; color: var(--muted-foreground); }
.scopes { display: flex; width: 100%; }
.scopes button { flex: auto; padding-inline: 0.4rem; }
.reach, .guard { margin: 0; font-size: 0.85rem; }

.guard {
  display: grid;
  grid-template-columns: auto 1fr;
  gap: 0.5rem;
  padding: 0.5rem 0.7rem;
  border-radius: var(--radius);
  background: var(--warning-soft);
  color: var(--warning);
}

.option {
  display: grid;
  grid-template-columns: 1fr;
  gap: 0.1rem;
  padding: 0.65rem 0.9rem;
  border: 1px solid color-mix(in srgb, var(--side) 45%, transparent);
  border-radius: var(--radius);
  text-align: start;
}

.option strong { display: flex; align-items: center; justify-content: space-between; color: var(--side); }
.option:hover, .option[aria-pressed="true"] { background: color-mix(in srgb, var(--side) 9%, transparent); }
.option[aria-pressed="true"] { border-color: var(--side); box-shadow: 0 0 0 1px var(--side); }

.others, .progress { display: flex; flex-wrap: wrap; align-items: center; gap: 0.5rem; }
.progress { justify-content: space-between; margin-block-start: 0.4rem; }
.progress progress { width: 100%; }
