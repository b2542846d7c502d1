.roll { display: grid }
.roll p { margin: 0 0 0.4rem; max-width: none; font-size: 0.9rem }

/* The minutes keep their column while a child is away, so that marking one moves no button. */
.pupil {
  display: grid;
  grid-template-columns: minmax(0, 1fr) auto 4rem;
  align-items: center;
  gap: 0.5rem;
  padding-block: 0.3rem;
}

.pupil input { width: 100%; min-width: 0; text-align: center }
[data-mark=came][aria-pressed=true] { color: var(--night); background: var(--gold) }
[data-mark=understood][aria-pressed=true] { color: white; background: #20743f }

.division { display: grid; grid-template-columns: auto minmax(4rem, 1fr) auto; align-items: center; gap: 0.75rem }
.division input { width: 100% }

@media (max-width: 480px) {
  .pupil { grid-template-columns: minmax(0, 1fr) 4rem; row-gap: 0.2rem; padding-block: 0.5rem }
  .pupil > :global(.child-tag) { grid-column: 1 / -1 }
  .pupil button { flex: auto; padding-inline: 0.5rem; font-size: 0.8rem }
}
