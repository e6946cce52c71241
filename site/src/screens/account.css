.sheet {
  max-width: 54rem;
  margin-inline: auto;
  padding: clamp(1.25rem, 6vw, 4rem);
  border: 1px solid var(--border);
  border-radius: 2px;
  background: var(--card);
  box-shadow: 0 12px 32px -16px rgb(60 40 10 / 35%);
  font-family: var(--font-heading);
  font-size: 1.2rem;
  line-height: 1.55;
  overflow-wrap: break-word;
}

.sheet > * + * { margin-top: 1rem; }
.sheet hgroup { padding-bottom: 1.5rem; border-bottom: 4px double var(--input); text-align: center; }
.sheet hgroup p { max-width: none; font-size: 1rem; }
.sheet h2 { margin-block: 0.25rem; font-size: 2rem; }
.sheet h3 { margin-top: 2rem; font-family: inherit; font-size: 1.35rem; break-after: avoid; }
.sheet .village { color: var(--primary-text); letter-spacing: 0.14em; text-transform: uppercase; }

.lines { padding: 0; list-style: none; }
.lines li { display: flex; align-items: baseline; gap: 0.25rem 1rem; margin: 0; padding-block: 0.625rem; break-inside: avoid; }
.lines li + li { border-top: 1px solid var(--border); }
.lines p { flex: 1; margin: 0; }
.lines a { color: var(--behind); }
.lines .screen-only { font: var(--font-size) / 1.5 var(--font-sans); }

.sheet .signatures { display: flex; gap: 3rem; margin-top: 5rem; text-align: center; font-size: 1rem; break-inside: avoid; }
.signatures span { flex: 1; padding-top: 0.25rem; border-top: 1px solid; }

@media screen and (width < 36rem) {
  .lines li { flex-direction: column; }
}

@media print {
  .sheet { max-width: none; padding: 0; border: 0; box-shadow: none; font-size: 13pt; }
}
