.box {
  display: grid;
  grid-template-columns: minmax(0, 1fr) auto;
  flex: 1;
  min-width: 0;
  border: 1.5px solid var(--edge);
  border-radius: 10px;
  background: var(--wash);
  color: var(--ink);
  scroll-margin-block: 8rem 1rem;
  transition: background-color 200ms, border-color 200ms;
}

.box.refused { outline: 3px solid var(--destructive) }

.lid { display: grid; grid-template-columns: auto minmax(0, 1fr); align-items: center; gap: 0 0.5rem; padding: 0.3rem 0 0.3rem 1.55rem; text-align: start }
.emoji { grid-row: span 2; font-size: 1.3rem }
.name { font-weight: 700; line-height: 1.25; overflow-wrap: anywhere }
.notes { display: flex; flex-wrap: wrap; align-items: center; gap: 0.1rem 0.3rem; color: var(--status-ink); font-size: 0.72rem }

.name :global(svg) { width: 0.8rem; height: 0.8rem; margin-inline-start: 0.2rem; opacity: 0.55 }
[aria-expanded="true"] .name :global(svg) { rotate: 180deg }

.star { display: grid; place-items: center; width: 2.2rem; border-radius: 8px; color: var(--soft-ink) }
.star :global(svg) { width: 1.25rem; height: 1.25rem }
.star:hover :global(svg), .thing:hover :global(svg) { scale: 1.2 }
[aria-pressed="true"] :global(svg) { fill: var(--sun); color: #7a5200 }

.things { grid-column: 1 / -1; margin: 0 0.4rem 0.3rem 2.25rem; padding: 0; border-inline-start: 2px solid var(--edge); list-style: none }
.things li { margin: 0 }
.thing { display: flex; justify-content: start; align-items: center; gap: 0.4rem; width: 100%; min-height: 1.5rem; padding-inline: 0.5rem; font-size: 0.82rem; text-align: start; overflow-wrap: anywhere }
button.thing:hover { border-radius: 0 6px 6px 0; background: #ffd23f55 }

.tools { --secondary: var(--paper); grid-column: 1 / -1; display: flex; flex-wrap: wrap; gap: 0.25rem; padding: 0.4rem; border-top: 1.5px dashed var(--edge) }
.tools :global(button.small) { box-shadow: inset 0 0 0 1px var(--edge) }
.end { display: flex; gap: inherit; margin-inline-start: auto }

@media (pointer: coarse) {
  .thing { min-height: 2.2rem }
  .star { width: 2.75rem }
}
