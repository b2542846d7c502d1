input[type=search] { flex: 0 1 17rem }
.journal { display: grid; gap: 1.25rem }
.day { display: grid; grid-template-columns: 9rem minmax(0, 1fr); gap: 0.5rem 1rem }
.day h2 { margin: 0.75rem 0 0; font: 700 1.3rem var(--font-heading) }
.day h2 small { display: block; font: 400 0.9rem var(--font-sans); color: var(--muted-foreground) }
.entries { display: grid; gap: 0.6rem; align-content: start }

.lesson {
  display: grid;
  gap: 0.3rem;
  padding: 0.6rem 0.75rem 0.8rem 1.1rem;
  border: 1px solid var(--rule);
  border-left: 5px solid var(--subject);
  border-radius: var(--radius);
  background: var(--paper);
  overflow-wrap: anywhere;
}

.lesson :is(h3, p) { margin: 0 }
.lesson h3 { margin-right: 0.25rem; font-size: 1.3rem }
.lesson header { position: relative; display: flex; flex-wrap: wrap; align-items: center; gap: 0.25rem 0.5rem; min-height: 2.2rem; margin: 0; padding-right: 2.5rem }
.lesson header button { position: absolute; top: 0; right: 0 }
.note { font: italic 1.08rem / 1.35 var(--font-heading); white-space: pre-line }

.lesson footer { display: flex; flex-wrap: wrap; gap: 0.2rem 1.25rem; margin-top: 0.2rem; font-size: 0.9rem }
.lesson footer p { display: flex; align-items: center; gap: 0.35rem }
.understood { color: var(--success) }
.came, .town { color: var(--muted-foreground) }
.lesson .town { margin-left: auto }

@media (max-width: 640px) {
  .day { grid-template-columns: minmax(0, 1fr) }
  input[type=search] { flex-basis: 100% }
  .day h2 small { display: inline; margin-left: 0.5rem }
}
