.roll { display: grid }
.roll p { margin: 0 0 0.4rem; max-width: none; font-size: 0.9rem }

.pupil {
  display: flex;
  align-items: center;
  justify-content: space-between;
  gap: 0.5rem;
  padding-block: 0.3rem;
}

.pupil .segmented { flex: none }
[data-mark=came][aria-pressed=true] { color: var(--night); background: var(--gold) }
[data-mark=understood][aria-pressed=true] { color: white; background: #20743f }

.division { display: grid; grid-template-columns: auto minmax(4rem, 1fr) auto; align-items: center; gap: 0.75rem }
.division input { width: 100% }

@media (max-width: 480px) {
  .pupil button { padding-inline: 0.5rem; font-size: 0.8rem }
}
