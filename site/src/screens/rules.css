.eras { display: grid; gap: 1.25rem; padding: 0; list-style: none; }
.era { display: grid; grid-template-columns: 16rem minmax(0, 1fr); gap: 1rem 2rem; align-items: start; margin: 0; }
.terms { list-style: disc; font-size: 1.05rem; }

figure { margin: 0; }
figcaption { margin-bottom: 0.375rem; color: var(--muted-foreground); font-size: 0.85rem; }

.due-dates { display: grid; grid-template-columns: repeat(12, minmax(0, 1fr)); gap: 3px; text-align: center; }
.due-dates div { padding: 0.25rem 0; border-radius: 4px; color: var(--muted-foreground); }
.due-dates dt { font-size: 0.75rem; font-weight: 400; }
.due-dates dd { margin: 0; }
.due-dates .is-due { background: var(--secondary); }
.due-dates .is-due dd { color: var(--behind); font-weight: 700; }

@media (width < 52rem) {
  .era { grid-template-columns: minmax(0, 1fr); }
  .due-dates { grid-template-columns: repeat(6, minmax(0, 1fr)); }
}
