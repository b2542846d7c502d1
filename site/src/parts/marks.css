.mark {
  display: inline-grid;
  place-items: center;
  flex: none;
  box-sizing: border-box;
  width: 1.45em;
  height: 1.45em;
  border-radius: 50%;
  vertical-align: middle;
  print-color-adjust: exact;
}

.mark :global(svg) { width: 0.95em; height: 0.95em; stroke-width: 3; color: inherit }
[data-status=grasped] { color: var(--success); background: color-mix(in srgb, var(--success) 18%, transparent) }
[data-status=unsure] { color: var(--night); background: var(--gold) }
[data-status=missed] { color: white; background: #c02f33 }
[data-status=ready] { color: var(--foreground); border: 1.5px solid }
[data-status=later] { border: 1.5px dashed var(--input) }
[data-status=not_needed] { background: radial-gradient(circle, var(--input) 1.5px, transparent 2px) }

.legend { display: flex; flex-wrap: wrap; gap: 0.4rem 1.1rem; max-width: none; padding: 0; list-style: none; font-size: 0.85rem }
.legend li { display: flex; align-items: center; gap: 0.4em; margin: 0; color: var(--muted-foreground) }
