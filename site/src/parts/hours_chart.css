figure { margin: 0 }
.plot { position: relative; height: 11rem; margin-top: 1.5rem; border-bottom: 1px solid var(--input) }

/* An SVG's y runs downward, so the drawing is flipped. */
svg { display: block; width: 100%; height: 100%; scale: 1 -1; overflow: visible }
svg * { vector-effect: non-scaling-stroke }
.area { fill: color-mix(in srgb, var(--primary-text) 13%, transparent) }
.climb { fill: none; stroke: var(--primary-text); stroke-width: 2.5; stroke-linejoin: round }
.pace { stroke: var(--input); stroke-width: 1.5; stroke-dasharray: 5 5 }

.goal { position: absolute; right: 0; font-size: 0.85rem; font-weight: 600 }
.now { position: absolute; width: 10px; height: 10px; border-radius: 50%; translate: -50% 50%; background: var(--primary-text) }
figcaption { display: flex; justify-content: space-between; max-width: none; margin-top: 0.3rem; font-size: 0.8rem; color: var(--muted-foreground) }
