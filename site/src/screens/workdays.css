.job { display: inline-flex; align-items: center; gap: 0.625rem; vertical-align: middle; font-weight: 600; }
