.holder { display: flex; flex-wrap: wrap; align-items: baseline; gap: 0.125rem 0.5rem; }
.holder-name { font-weight: 600; }

/* On a tablet, the days settled take the room that the bars had. */
@media (width < 60rem) {
  :global(tr:has(.figure) .track) { display: none; }
}

/* Where the table's rows become cards, the four figures go side by side, each under its label. */
@media screen and (width <= 48rem) {
  :global(tbody tr:has(> .figure)) { display: grid; grid-template-columns: 1.6fr 1.1fr 0.9fr 1.9fr; gap: 0.25rem 0.5rem; }
  :global(tbody tr:has(> .figure) > :first-child) { grid-area: 1 / 1 / auto / 4; }
  :global(tbody tr:has(> .figure) > .card-top) { grid-area: 1 / 4; justify-self: end; }
  :global(tbody tr > td.figure) { grid-area: 2 / auto; padding: 0; }
  :global(tbody tr > td.figure::before) { display: block; position: static; float: none; width: auto; margin: 0; }
}
