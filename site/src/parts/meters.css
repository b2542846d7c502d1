.meter { position: relative; display: block; min-width: 8rem; height: 0.55rem; border-radius: 1rem; background: var(--rule) }
.earned { display: block; height: 100%; border-radius: inherit; background: var(--primary) }
.due { position: absolute; top: -0.2rem; width: 2px; height: 0.95rem; translate: -1px; background: var(--foreground) }
