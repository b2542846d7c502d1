.atlas { display: flex; align-items: start; gap: 1rem }
.atlas > .stack { flex: 1; min-width: 0 }
.frame { overflow-x: auto; border: 1px solid var(--rule); border-radius: var(--radius) }
select { width: auto }

aside { position: sticky; top: 5.5rem; flex: 0 0 18rem; display: grid; gap: 0.4rem; box-sizing: border-box; overflow-wrap: anywhere }
aside :is(h2, p) { margin: 0 }
aside h2 { font-size: 1.5rem }
aside p { font-size: 0.9rem; color: var(--muted-foreground) }
aside ul { display: grid; gap: 0.45rem; margin: 0.5rem 0; padding: 0; list-style: none }
aside li { display: flex; align-items: center; gap: 0.5rem; margin: 0 }
aside b { font-weight: 600 }
aside small { margin-left: auto; text-align: end; color: var(--muted-foreground) }

@media (max-width: 800px) {
  .atlas { display: block }
  aside { position: fixed; inset: auto 0.5rem 4.25rem; z-index: 1; max-height: 60dvh; overflow-y: auto; box-shadow: 0 4px 24px #0005 }
}
