input[type="search"] { flex: 0 1 16rem; width: auto; }
.exempt { display: flex; flex-wrap: wrap; gap: 0.5rem 1.75rem; padding: 0; list-style: none; }
.exempt li { margin: 0; }
