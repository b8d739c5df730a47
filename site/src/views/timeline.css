.timeline { display: flex; gap: 1rem; margin-block-start: 0.6rem; }
.plot { flex: 1; min-width: 0; height: 98px; cursor: pointer; }
svg { overflow: visible; }

.labels { display: grid; grid-auto-rows: 26px; align-items: center; padding-block-start: 17px; }
.labels span { color: var(--side, var(--foreground)); font-size: 0.75rem; font-weight: 600; }

.month { stroke: var(--border); }
text { fill: var(--muted-foreground); font-size: 0.7rem; }
.pair { stroke: var(--agreed); }

.mark { fill: none; stroke-linecap: round; }
.meeting { stroke-width: var(--thickness, 7px); }
.from-agreed { stroke: var(--agreed); }
.from-director { stroke: var(--director); }
.from-team { stroke: var(--team); }
.canceled { stroke: var(--destructive); stroke-width: 2px; }
.open { stroke: var(--muted-foreground); fill: var(--card); }
.dense { --thickness: 2.5px; }
.dense .open { r: 1.25px; }

.legend { display: flex; flex-wrap: wrap; gap: 0.25rem 0.9rem; margin: 0; padding: 0; }
.legend li { display: flex; align-items: center; gap: 0.2rem; }
.legend { color: var(--muted-foreground); font-size: 0.8rem; }

@media (width < 40rem) {
  .timeline { --thickness: 4px; }
  .dense { --thickness: 1px; }
}

.band { fill: var(--selected); }
.cursor { fill: var(--foreground); }
