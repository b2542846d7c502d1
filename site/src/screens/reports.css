.desk { display: flex; flex-direction: row-reverse; justify-content: start; align-items: start; gap: 1.5rem }
.actions { position: sticky; top: 5.5rem; display: grid; gap: 0.5rem; flex: none }

/* The letter is on white paper, even in dark mode. */
.letter {
  flex: 1;
  min-width: 0;
  padding: clamp(1.25rem, 5vw, 3.5rem);
  font: 1.1rem / 1.5 var(--font-heading);
  color: #241b19;
  background: white;
  box-shadow: 0 1px 2px #2c141622, 0 12px 32px -12px #2c141655;
  overflow-wrap: anywhere;
}

.letter p { max-width: none; margin: 0.5rem 0 0 }
.letterhead { margin-bottom: 1.5rem; padding-bottom: 1.25rem; border-bottom: 4px double var(--curtain); text-align: center }
.letterhead img { display: inline; width: 3.75rem; padding: 0.5rem; border-radius: 50%; background: var(--night); print-color-adjust: exact }
.letterhead h2 { margin: 0.4rem 0 0; font-size: 1.9rem }
.letterhead p { margin: 0; font-style: italic }

section { margin-top: 2rem; padding: 0; border: 0; break-inside: avoid }
h3 { margin: 0; font-size: 1.4rem; color: var(--curtain) }
dl { display: grid; grid-template-columns: 13rem minmax(0, 1fr); gap: 0; margin: 0.75rem 0 0; font-size: 1rem }
dt, dd { margin: 0; padding: 0.35rem 0; border-top: 1px solid #e6d9c2; font-size: inherit; color: inherit }
dt { font-weight: 700 }
.remark { padding-left: 1rem; border-left: 3px solid var(--gold); font-style: italic; white-space: pre-line }
.link { margin-top: 0.4rem; font: 0.85rem var(--font-sans) }
.letter .signature { margin-top: 2.5rem; text-align: end; font-style: italic }

@media screen and (max-width: 800px) {
  .desk { flex-direction: column; align-items: stretch; gap: 1rem }
  .actions { position: static; display: flex; flex-wrap: wrap }
  dl { grid-template-columns: minmax(0, 1fr) }
  dt { padding-bottom: 0 }
  dd { padding-top: 0; border: 0 }
}

@media print {
  .desk { display: block }
  .letter { padding: 0; font-size: 11.5pt; box-shadow: none }
}
