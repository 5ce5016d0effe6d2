p { margin: 0; font-weight: 700; overflow-wrap: anywhere }
.promises { padding: 0.5rem 0.75rem; border: 2px solid var(--sun); border-radius: 12px }
.refill { display: grid; grid-template-columns: minmax(0, 1fr); gap: 0.5rem }
.new-place { display: inline-block }
.as-it-was { text-align: center }

@media print {
  button { display: none }
}
