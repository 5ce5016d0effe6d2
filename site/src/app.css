.page {
  display: grid;
  grid-template: "top top" auto "outline side" 1fr / minmax(0, 1fr) 19rem;
  gap: 1.1rem;
  max-width: 100rem;
  margin-inline: auto;
  padding: 1rem 1.25rem 3rem;
  background: none;
  color: var(--ink);
}

header { grid-area: top; display: flex; flex-wrap: wrap; align-items: center; gap: 0.75rem }
hgroup { flex: 99 1 14rem }
h1 { font-size: 1.7rem; font-weight: 800; line-height: 1.1 }
hgroup p { margin: 0.1rem 0 0; color: var(--soft-ink) }
main { grid-area: outline; min-width: 0 }
.alert { display: block; margin-bottom: 0.75rem }

/* The count stays in sight however far down the outline someone is working. */
aside {
  grid-area: side;
  position: sticky;
  top: 0.75rem;
  align-self: start;
  display: grid;
  grid-template-columns: minmax(0, 1fr);
  gap: 0.75rem;
  max-height: calc(100dvh - 1.5rem);
  overflow-y: auto;
}

@media (width < 46rem) {
  .page { display: flex; flex-direction: column; gap: 0.75rem; padding-inline: 0.75rem }
  aside { display: contents }
}

/* The look only covers the page behind a printed dialog, which would still run to blank sheets. */
@media print {
  .page:has(:global(.sheet)) :is(header, main, :global(.panel)) { display: none }
}
