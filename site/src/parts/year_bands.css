.bands { display: grid; gap: 2px; }

.year {
  display: grid;
  grid-template-columns: 3rem minmax(0, 1fr) 9.5rem;
  align-items: center;
  gap: 0.25rem 1rem;
  width: 100%;
  padding: 0.375rem 0.75rem;
  border-radius: var(--radius);
  text-align: start;
}

button.year:hover { background: var(--secondary); }
button.year[aria-pressed="true"] { background: var(--card); box-shadow: 0 0 0 2px var(--ring) inset; }
.year b { font-family: var(--font-heading); font-size: 1.15rem; }

.heading { padding-block: 0; color: var(--muted-foreground); font-size: 0.75rem; text-align: center; }
.band { grid-column: 2; display: grid; grid-template-columns: repeat(12, minmax(0, 1fr)); gap: 2px; }
.figures { display: grid; }
.figures small { color: var(--muted-foreground); }
.unbroken { white-space: nowrap; }

.month {
  display: flex;
  flex-wrap: wrap;
  align-items: center;
  place-content: center;
  gap: 3px;
  min-height: 2.75rem;
  padding: 3px;
  border-radius: 4px;
  background: light-dark(#f1e8d6, #2b2521);
}

.uncounted { background: none; box-shadow: 0 0 0 1px var(--border) inset; }
.excused { background: repeating-linear-gradient(135deg, var(--excused-soft) 0 5px, color-mix(in srgb, var(--excused) 35%, var(--excused-soft)) 0 7px); }
.away { background: radial-gradient(var(--input) 0.75px, transparent 1.25px) 0 0 / 6px 6px, var(--secondary); }

.bead { width: 13px; height: 13px; border: 2px solid var(--ahead); border-radius: 50%; }
.bead-due { border-color: var(--behind); background: var(--card); }
.bead-came { background: var(--ahead); }
.bead-sent { background: linear-gradient(90deg, var(--ahead) 50%, var(--card) 0); }

.bead-missed {
  border: 0;
  border-radius: 0;
  background: var(--behind);
  clip-path: polygon(18% 0, 50% 32%, 82% 0, 100% 18%, 68% 50%, 100% 82%, 82% 100%, 50% 68%, 18% 100%, 0 82%, 32% 50%, 0 18%);
}

.tag {
  min-width: 16px;
  min-height: 16px;
  padding-inline: 1px;
  border: 1px solid var(--excused);
  border-radius: 3px;
  background: var(--excused);
  color: var(--card);
  font: 700 11px / 14px var(--font-sans);
  text-align: center;
  overflow-wrap: anywhere;
}

.tag.forgiven { background: var(--card); color: var(--excused); }

.legend { display: flex; flex-wrap: wrap; gap: 0.25rem 1.25rem; padding: 0 0.75rem; list-style: none; color: var(--muted-foreground); }
.legend li { display: flex; align-items: center; gap: 0.375rem; margin: 0; }
.swatch { width: 22px; height: 16px; border-radius: 3px; }
.month, .bead, .tag, .swatch { print-color-adjust: exact; }

@media (width < 46rem) {
  .year { grid-template-columns: auto 1fr; padding-inline: 0.5rem; }
  .band { grid-area: 2 / 1 / auto / -1; }
  .figures { display: flex; justify-content: end; align-items: baseline; gap: 0.5rem; }
}
