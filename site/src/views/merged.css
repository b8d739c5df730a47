.unsettled { margin-block: 0 1rem; }
.events { margin-block-end: 1rem; }
.expansion { align-self: start; padding: 0.8rem 1.1rem; overflow-wrap: normal; }
.expansion h3 { margin-block-end: 0.6rem; font-size: 1rem; }
