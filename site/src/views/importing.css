.stack { --code-min-height: 11rem; --code-max-height: 16rem; }
.problems, .retitled { display: block; min-height: 4rem; max-height: 9rem; overflow-y: auto; }
.retitled { overflow-wrap: anywhere; }
.problems ul, .retitled ul { margin: 0.25rem 0 0; }
.hint { flex: 1; }
.found { margin-inline-end: auto; }

/* The text and its help scroll, so that the warnings and the buttons below them stay in view. */
.pasting { display: flex; flex-direction: column; max-height: calc(100dvh - 6rem); }
.pasting > .entry { flex-shrink: 1000; min-height: 8rem; margin: -4px; padding: 4px; overflow-y: auto; }
