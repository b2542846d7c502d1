.halves { display: grid; grid-template-columns: minmax(0, 3fr) minmax(0, 2fr); gap: 1rem }
.halves h2 { margin: 0; font-size: 1.35rem }

.bars { display: grid; gap: 0.45rem; margin: 0.9rem 0 0; padding: 0; list-style: none }
.bars li { display: grid; grid-template-columns: 7rem minmax(0, 1fr) 5.5rem; justify-items: start; align-items: center; gap: 0.5rem; margin: 0 }
.bar { min-width: 3px; height: 0.6rem; border-radius: 1rem; background: var(--subject) }
.bars .number { justify-self: end; font-size: 0.9rem }

.stages { display: grid; grid-template-columns: repeat(auto-fit, minmax(18rem, 1fr)); gap: 1rem; margin-top: 1.75rem }
.topics { display: grid; gap: 0.7rem; margin: 0.6rem 0 0; list-style: none }
.topics li { display: flex; align-items: center; gap: 0.6rem; margin: 0 }
.topics div { flex: 1; display: grid; line-height: 1.25; overflow-wrap: anywhere }
.topics b { font-weight: 600 }
.topics small { color: var(--muted-foreground) }

@media (max-width: 800px) {
  .halves { grid-template-columns: minmax(0, 1fr) }
}
