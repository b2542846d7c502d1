.banner {
  display: flex;
  flex-wrap: wrap;
  align-items: center;
  justify-content: space-between;
  gap: 0.4rem 1rem;
  margin-bottom: 1.25rem;
  padding: 0.45rem 0.6rem 0.45rem 1rem;
  border: 1px dashed var(--gold);
  border-radius: var(--radius);
  background: color-mix(in srgb, var(--gold) 14%, transparent);
}

p { margin: 0; max-width: none; font-size: 0.92rem }
button, .button { color: var(--night); background: var(--gold) }
