.brand { font-family: var(--font-heading); font-size: 1.2rem; }
.tools { --gap: 0.125rem; flex-wrap: nowrap; }

/* The bar has to stay on one row, so it gives up its words and then its icons as it narrows. */
@media (width < 76rem) {
  .tools span { display: none; }
  .tools a { padding-inline: 0.5rem; }
}

@media (48rem <= width < 66rem) {
  nav :global(svg) { display: none; }
}

@media (48rem <= width < 56rem) {
  .brand span { position: absolute; width: 1px; overflow: hidden; clip-path: inset(50%); }
}

@media (width < 26rem) {
  .brand { font-size: 1rem; line-height: 1.1; }
}
