li { flex-wrap: wrap; align-items: center; min-height: 3.75rem; }
li > label, li > .segmented { flex: none; }

.who { flex: 1 1 14rem; overflow-wrap: anywhere; }
.who a { color: inherit; font-weight: 600; text-decoration: none; }
.who a:hover { text-decoration: underline; }

.segmented button { min-height: 2.25rem; padding-inline: 0.875rem; }
.segmented [aria-pressed="true"] { background: var(--ahead); color: var(--background); opacity: 1; }
.segmented .choice-missed[aria-pressed="true"] { background: var(--behind); }
.segmented .choice-pardoned[aria-pressed="true"] { background: var(--excused); }

@media (width < 36rem) {
  .segmented { width: 100%; }
  .segmented button { flex: 1; padding-inline: 0.25rem; }
}
