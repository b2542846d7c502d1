.form-dialog { width: min(40rem, 100vw - 1rem); max-width: none; padding-bottom: 0; background: var(--paper) }
form { max-width: none }
h2 { margin: 0; font: 700 1.6rem var(--font-heading) }

/* Save, and the reason why it was refused, stay in sight however long the form is. */
.ending {
  position: sticky;
  bottom: 0;
  display: grid;
  gap: 0.75rem;
  padding-block: 0.9rem 1.1rem;
  border-top: 1px solid var(--rule);
  background: var(--paper);
}

.ending > * { margin: 0; max-width: none }
footer { display: flex; flex-wrap: wrap; gap: 0.5rem }
