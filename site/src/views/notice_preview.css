.previews { display: contents; }
.alert { display: block; min-height: 4rem; max-height: 9rem; overflow-y: auto; overflow-wrap: anywhere; }
.alert ul { margin: 0.25rem 0 0; }
