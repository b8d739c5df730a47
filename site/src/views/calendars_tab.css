.headline h2 { color: var(--side); }
