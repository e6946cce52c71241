p { font-family: var(--font-heading); font-size: 1.25rem; line-height: 1.5; }
