@import "stet/look";

@palette { color: #b4245f; gray: warm }

:root {
  --radius: 8px;
  --font-size: 15px;
  --font-heading: "Iowan Old Style", "Palatino Linotype", Palatino, Georgia, "Liberation Serif", serif;

  --background: light-dark(#fbf7ef, #1b1715);
  --secondary: light-dark(#f4ede1, #2d2622);
  --accent: light-dark(#f0e8d9, #342c28);
  --behind: light-dark(#a8400f, #f2a070);
  --ahead: light-dark(#1d6f57, #72cfae);
  --excused: light-dark(#3d479c, #b4bcf7);
  --excused-soft: light-dark(#e3e5f8, #2c3057);
}

h1 { font-size: clamp(1.75rem, 4vw, 2.5rem); letter-spacing: -0.01em; overflow-wrap: anywhere; }
h2 { font-family: var(--font-heading); font-size: 1.4rem; }

.shell > main { padding-top: 4.5rem; }
.stats { margin-bottom: 1rem; }
.stats dd { font-family: var(--font-heading); font-size: 2rem; }

dialog:has(form) { width: 33rem; }

/* Two fields side by side, for as long as there's room. */
.pair { display: grid; grid-template-columns: repeat(auto-fit, minmax(min(11rem, 100%), 1fr)); gap: 1rem; align-items: end; }

/* Papel picado hangs under the bar. One cut-paper flag is the mask, and the colors show through. */
.bunting {
  position: absolute;
  inset-inline: 0;
  height: 44px;
  margin-top: -4.5rem;
  background: repeating-linear-gradient(
    90deg,
    #d92b78 0 56px, #f0a018 0 112px, #1f9c86 0 168px, #e8601c 0 224px, #5a55b8 0 280px
  );
  mask: url(./flag.svg) 0 0 / 56px 44px repeat-x;
}

.bunting + * { margin-top: 0; }

@media print {
  :root { --background: white; }
  .bunting, .shell > header, .screen-only { display: none; }
  .shell > main { padding-top: 0; }
}
