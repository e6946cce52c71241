.holder { display: flex; flex-wrap: wrap; align-items: baseline; gap: 0.125rem 0.5rem; }
.holder-name { font-weight: 600; }

/* On a tablet, the days settled take the room that the bars had. */
@media (width < 60rem) {
  :global(tr:has(.figure) .track) { display: none; }
}
