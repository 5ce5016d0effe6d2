.sheet { display: grid; grid-template-columns: minmax(0, 1fr); gap: 0.9rem }
header { display: flex; align-items: center; gap: 0.4rem }
hgroup { flex: 1; min-width: 0; overflow-wrap: anywhere }
hgroup > * { margin: 0 }
h3 { margin: 0 0 0.3rem; overflow-wrap: anywhere }
ol { margin: 0; padding-inline-start: 1.5rem }
li { margin: 0 0 2px; break-inside: avoid }
.lift { display: flex; align-items: baseline; gap: 0.4rem; padding: 0.2rem 0.6rem; border-radius: 7px; background: var(--wash) }
.what { overflow-wrap: anywhere }
.where { margin-inline-start: auto; color: var(--status-ink); font-weight: 600 }

@media print {
  button { display: none }
}
