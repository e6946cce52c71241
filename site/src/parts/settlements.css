/* A list cuts long lines short, but a reason has to be read in full. */
li > div, li > div > * { white-space: normal; overflow-wrap: anywhere; }
