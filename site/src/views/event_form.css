form { max-width: none; }
.thirds { display: grid; grid-template-columns: repeat(auto-fill, minmax(10rem, 1fr)); gap: 0.75rem; }
.thirds :is(input, select) { width: 100%; }

.chips { display: flex; flex-wrap: wrap; gap: 0.3rem; }
.chips [aria-pressed="true"] { background: var(--primary); color: var(--primary-foreground); }

.dates {
  display: grid;
  grid-template-columns: repeat(auto-fill, minmax(4rem, 1fr));
  max-height: 9rem;
  overflow-y: auto;
}

.with-years { grid-template-columns: repeat(auto-fill, minmax(6rem, 1fr)); }
.dates button { padding-inline: 0; }

.exception {
  display: grid;
  gap: 0.5rem;
  padding: 0.5rem;
  border-radius: var(--radius);
  background: var(--muted);
}

.exception .row select { width: auto; }
