.availability { display: flex; flex-wrap: wrap; gap: 0.5rem }
.availability p { flex-basis: 100%; max-width: none; margin: 0 }

.availability button {
  width: auto;
  padding: 0.35rem 1rem 0.35rem 0.45rem;
  border: 1px solid var(--rule);
  border-radius: 2rem;
  background: var(--paper);
}

.availability button:hover { border-color: var(--input) }
.availability button[aria-pressed=false] { background: none; border-style: dashed; filter: grayscale(1) }
.availability button[aria-pressed=false] :global(b) { text-decoration: line-through }

.bill { margin-top: 1.75rem; display: grid; grid-template-columns: minmax(0, 7fr) minmax(0, 5fr); gap: 2rem; align-items: start }

.poster {
  --detail: #f3d6b3;
  display: grid;
  justify-items: center;
  gap: 1rem;
  padding: 3rem 2.5rem;
  border-radius: 14px;
  text-align: center;
  color: var(--cream);
  background:
    radial-gradient(circle at 50% 30%, transparent, #2c141699),
    repeating-conic-gradient(at 50% 30%, #a82329 0 7.5deg, var(--curtain) 0 15deg);
  outline: 4px dotted var(--gold);
  outline-offset: -16px;
  box-shadow: 0 14px 30px -14px #2c1416aa;
}

.poster > * { margin: 0 }

.poster h2 {
  font: 700 clamp(2rem, 5.5vw, 3.8rem) / 1.05 var(--font-poster);
  color: inherit;
  text-shadow: 0 3px 0 var(--night);
  overflow-wrap: anywhere;
}

.billing, .starring {
  display: flex;
  align-items: center;
  gap: 0.75em;
  font: 700 0.85rem var(--font-poster);
  letter-spacing: 0.18em;
  text-transform: uppercase;
  color: #f6cd78;
}

.billing :global(svg) { fill: currentColor }
.poster .starring { margin-top: 0.5rem }
.cast { display: flex; flex-wrap: wrap; justify-content: center; gap: 0.6rem; padding: 0; list-style: none }
.cast li { display: flex; padding: 0.45rem 1rem 0.45rem 0.5rem; border-radius: 2rem; background: #2c141688 }
.why { max-width: 28rem; font: italic 1.1rem / 1.4 var(--font-heading) }

.poster button { padding: 0.6rem 1.5rem; border: 0; font-weight: 600; color: var(--night); background: var(--cream) }
.poster button:hover { background: white }
.poster button:focus-visible { outline-color: white }

.undercard, .undercard section, .tickets { display: grid; gap: 0.6rem; margin: 0; padding: 0 }
.undercard { gap: 1.5rem }

.ticket {
  display: flex;
  align-items: center;
  gap: 0.9rem;
  padding-right: 0.75rem;
  border: 1px solid var(--rule);
  border-radius: var(--radius);
  background: var(--paper);
  overflow: hidden;
}

.ticket > div { flex: 1; min-width: 0; padding-block: 0.6rem; overflow-wrap: anywhere }
.ticket h3 { margin: 0; font-size: 1.25rem }
.ticket p { margin: 0; font-size: 0.9rem }

.stub {
  align-self: stretch;
  display: grid;
  place-items: center;
  width: 3.25rem;
  border-right: 2px dashed var(--paper);
  font: 700 1.4rem var(--font-poster);
  color: var(--night);
  background: var(--gold);
}

.others .stub { color: var(--muted-foreground); background: var(--rule) }

@media (max-width: 800px) {
  .bill { grid-template-columns: minmax(0, 1fr) }
  .poster { padding: 2.5rem 1.75rem }
  .availability button { padding: 0.25rem 0.8rem }
  .availability :global(:is(.avatar, small)) { display: none }
}
