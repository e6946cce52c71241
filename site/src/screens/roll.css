input[type="search"] { flex: 0 1 16rem; width: auto; }
.exempt { display: flex; flex-wrap: wrap; gap: 0.5rem 1.75rem; padding: 0; list-style: none; }
.exempt li { margin: 0; }

@media (width < 36rem) {
  .stats { grid-template-columns: repeat(5, minmax(0, 1fr)); gap: 0.5rem; }
  .stats div { display: flex; flex-direction: column; justify-content: space-between; }
  .stats dt { font-size: 0.75rem; }
  .stats dd { font-size: 1.5rem; }
  .row > * { flex: 1 1 100%; }
  .row > input[type="search"] { flex-grow: 1; }
}
