.today { margin-top: 0.5rem; font-family: var(--font-heading); font-size: 1.5rem; }
.today :global(.badge) { font-family: var(--font-sans); font-size: 0.875rem; }
