.holder { display: flex; flex-wrap: wrap; align-items: baseline; gap: 0.125rem 0.5rem; }
.holder-name { font-weight: 600; }
