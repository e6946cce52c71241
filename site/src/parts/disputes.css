.disputes { margin-top: 2rem; }
h3 { font-family: inherit; font-size: 1.35rem; break-after: avoid; }
h4 { font-family: inherit; font-size: 1em; break-after: avoid; }

.dispute { margin-top: 1rem; padding-inline-start: 1.25rem; border-inline-start: 3px solid var(--behind); }
.note { font-style: italic; }
ul { margin-block: 0.5rem; font-size: 0.92em; }
.row { font-family: var(--font-sans); }
