.shell { background: var(--canvas) }

.shell > header {
  background: var(--night);
  color: var(--cream);
  border: 0;
}

/* The scalloped edge of the big top. */
.shell > header::after {
  content: "";
  position: absolute;
  inset: 100% 0 auto;
  height: 14px;
  pointer-events: none;
  background:
    radial-gradient(circle at 14px 0, #b3282d 13.5px, transparent 14px) 0 0 / 56px 14px,
    radial-gradient(circle at 42px 0, var(--gold) 13.5px, transparent 14px) 0 0 / 56px 14px;
}

.brand { color: var(--cream); font: 700 1.15rem var(--font-heading) }
.brand img { width: 2rem; height: 2rem }

nav a { color: #dcc9b4 }
nav a:hover { color: white; background: #ffffff14 }
nav a[aria-current] { color: var(--gold); background: #ffffff14 }
nav a :global(svg) { color: inherit }
nav { background: var(--night) }

.button.icon { color: var(--cream) }
.button.icon:hover { background: #ffffff14 }
.button.icon :global(svg) { color: inherit }
.log { color: var(--night); background: var(--gold); border-color: transparent; font-weight: 600 }
.log:hover { background: #f6cd78 }
.log :global(svg) { color: inherit }

main { padding-top: 2.5rem }

@media (max-width: 1100px) {
  .brand { max-width: 10.5rem; font-size: 1rem; line-height: 1.05; white-space: normal }
  main { padding-top: 2rem }
}

/* A small phone has no room for the name. Nor has a tablet, whose links are in the top bar. */
@media (width < 375px), (48rem < width <= 1040px) {
  .brand { flex: none }
  .brand span { position: absolute; width: 1px; height: 1px; overflow: hidden; clip-path: inset(50%) }
  .shell > header { padding-inline: 1rem }
}

@media (48rem < width <= 900px) {
  nav a :global(svg) { display: none }
}

@media print {
  .shell > header { display: none }
  .shell { background: none }
  main { padding: 0 }
}
