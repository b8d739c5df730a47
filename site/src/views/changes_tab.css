.todo { padding: 1rem 1.1rem; border-block-start: 3px solid var(--side); }
.todo header, .corrected { display: flex; align-items: center; justify-content: space-between; gap: 1rem; }
.todo header button, .corrected button { flex: none; }
.todo h3 { color: var(--side); }
.todo h4 { margin: 0.8rem 0 0.2rem; font-size: 0.95rem; }
.todo ul { margin: 0; padding-inline-start: 1.2rem; }
.todo li + li { margin-block-start: 0.25rem; }
.outcome { margin: 0.8rem 0 0; }

.corrected { margin-block: 1.25rem 0.6rem; }
.events { margin-block-end: 1.5rem; }
