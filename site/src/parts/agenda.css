.agenda { display: flex; flex-wrap: wrap; gap: 1rem; margin-bottom: 1.75rem; }
.agenda:empty { display: none; }

.card { display: flex; flex: 1 1 18rem; flex-direction: column; align-items: start; gap: 0.5rem; margin: 0; }
.card:first-child { flex-grow: 8; }
h2 { margin: 0; font-size: 1.2rem; }
p { flex: 1; margin: 0 0 0.25rem; color: var(--muted-foreground); overflow-wrap: anywhere; }
