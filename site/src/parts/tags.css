.child-tag { display: inline-flex; align-items: center; gap: 0.5rem; text-align: start }
.child-tag > span:last-child { display: grid; line-height: 1.2 }
.child-tag b { font-weight: 600; overflow-wrap: anywhere }
.child-tag small { color: var(--detail, var(--muted-foreground)); font-size: 0.8rem; font-weight: 400 }

.subject-tag {
  display: inline-flex;
  align-items: center;
  gap: 0.35em;
  padding: 0.15em 0.65em;
  border-radius: 1em;
  font: 600 0.8rem / 1.5 var(--font-sans);
  white-space: nowrap;
  color: var(--subject);
  background: color-mix(in srgb, var(--subject) 12%, var(--paper));
}

.subject-tag :global(svg) { width: 1.1em; height: 1.1em }
