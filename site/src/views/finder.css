.finder { position: relative; flex: 1 1 18rem; min-width: 0 }
.finder > :global(svg) { position: absolute; inset-inline-start: 0.65rem; top: 50%; translate: 0 -50%; pointer-events: none }
.finder :global(input) { width: 100%; padding-inline-start: 2rem; background: var(--paper) }
.hit { display: flex; align-items: center; gap: 0.6rem }
.hit small { display: block; color: var(--soft-ink) }
.starred :global(svg) { fill: var(--sun) }
