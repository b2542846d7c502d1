@import "stet/look";

@palette { color: #b3282d; gray: warm }

/* What every screen shares. A view's own styles are in the .css file beside it. */
:root {
  --font-heading: "Iowan Old Style", "Palatino Linotype", Palatino, Georgia, "Liberation Serif", serif;
  --font-poster: Rockwell, "Rockwell Nova", "Roboto Slab", "DejaVu Serif", Georgia, serif;
  --font-size: 15px;
  --radius: 10px;
  --canvas: light-dark(#faf4e8, #1b1514);
  --paper: light-dark(#fffdf8, #262020);
  --rule: light-dark(#e6d9c2, #403634);
  --curtain: #8e1c22;
  --night: #2c1416;
  --cream: #fbefd5;
  --gold: #e9b44c;
  --ring: light-dark(#2860b0, #5b8fdc);
}

:root:has(:modal) { overflow: hidden }
body { background: var(--canvas) }
h2, h3 { font-family: var(--font-heading); font-weight: 700 }
h1 { font-size: 2.1rem; letter-spacing: -0.01em }
main.flow > section { border-top: 0; padding-top: 0 }

.eyebrow {
  font: 700 0.78rem var(--font-sans);
  letter-spacing: 0.09em;
  text-transform: uppercase;
  color: var(--muted-foreground);
}

[data-subject=maths] { --subject: light-dark(#2860b0, #8ab4f5) }
[data-subject=english] { --subject: light-dark(#a3316f, #f09ac6) }
[data-subject=science] { --subject: light-dark(#0f766e, #5fd0c3) }
[data-subject=geography] { --subject: light-dark(#55701a, #b0cf6b) }
[data-subject=history] { --subject: light-dark(#8f5a12, #e2b069) }
[data-subject=languages] { --subject: light-dark(#6a46b8, #bda4f5) }
[data-subject=arts] { --subject: light-dark(#b8481a, #f7a077) }
[data-subject=health] { --subject: light-dark(#52606f, #a9b8c7) }

/* A row of short fields in a form. */
.fields { display: grid; grid-template-columns: repeat(auto-fit, minmax(8.5rem, 1fr)); gap: 1rem; align-items: start }
.fields :is(input, select) { width: 100%; min-width: 0 }

/* A sheet of paper on the canvas. */
.panel { --background: var(--paper); --row-background: var(--paper); padding: 1rem 1.1rem; border: 1px solid var(--rule); border-radius: var(--radius); background: var(--paper) }

@media print {
  :root, body { background: white }
  .screen-only, .toasts { display: none !important }
}
