.stack { --code-min-height: 11rem; --code-max-height: 16rem; }
.problems { display: block; max-height: 9rem; overflow-y: auto; }
.problems ul { margin: 0.25rem 0 0; }
.hint { flex: 1; }
.found { margin-inline-end: auto; }
