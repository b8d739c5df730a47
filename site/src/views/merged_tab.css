.unsettled { margin-block: 0 1rem; }
.events { margin-block-end: 1rem; }
.expansion { align-self: start; padding: 0.8rem 1.1rem; overflow-wrap: normal; }
.expansion h3 { margin-block-end: 0.6rem; font-size: 1rem; }

@media (width >= 60rem) {
  .halves { grid-template-columns: minmax(0, 2fr) minmax(0, 3fr); }
}
