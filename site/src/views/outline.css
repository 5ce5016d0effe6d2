.rows { display: grid; grid-template-columns: repeat(auto-fill, minmax(min(17.5rem, 100%), 1fr)); gap: 0.9rem; align-items: start }

.unit-row {
  display: grid;
  grid-template-columns: minmax(0, 1fr);
  gap: 0.3rem;
  padding: 0.65rem;
  border-radius: 18px;
  background: var(--row-wash);
  box-shadow: var(--lifted);
}

[data-hue="0"] { --row-wash: #bfe5ff; --row-color: #3d9be0; --row-ink: #12517f }
[data-hue="1"] { --row-wash: #ffcfe0; --row-color: #ee6a9b; --row-ink: #8d1f49 }
[data-hue="2"] { --row-wash: #dfd3ff; --row-color: #9173e8; --row-ink: #4c2f9c }
[data-hue="3"] { --row-wash: #ffe98f; --row-color: #d9a400; --row-ink: #684c00 }

header { display: flex; align-items: center; color: var(--row-ink) }
header :global(button.ghost) { color: inherit }
h2 { flex: 1; margin: 0; padding-inline-start: 0.3rem; font-size: 1.15rem; font-weight: 800; overflow-wrap: anywhere }
h3 { flex: 1; margin: 0; font-size: 0.85rem; font-weight: 700 }
h3 small { color: inherit; font-weight: 400 }

.pile { flex: 1; min-width: 0; padding: 0.15rem 0.35rem 0.4rem; border-radius: 13px; background: #ffffff8c }
.pile > header { min-height: 1.9rem; padding-inline-start: 1.35rem }

/* Our own cards are the rows of extra/sortable, with its handle laid over their corner. */
.stacks, .boxes { min-height: 1.6rem; gap: 0.25rem }
.stacks { gap: 0.45rem }
.stacks:not(:has(li)) { min-height: 3rem }
.rows :global(.sortable-row) { padding: 0; border: 0; border-radius: 12px; background: var(--row-wash) }
.rows :global(.sortable-row:not(.lifted)) { position: relative }
.rows :global(.sortable-handle) { position: absolute; inset: 0 auto auto 0.1rem; z-index: 1; box-sizing: content-box; width: 12px; min-width: 0; height: 18px; min-height: 0; padding: 8px 6px; color: var(--soft-ink) }
.boxes :global(.sortable-handle) { padding-block: 13px }

/* This lies over the row's empty list, which has to stay there to be dropped on. */
.vacant { margin: -2.6rem 0 0; color: var(--row-ink); font-size: 0.8rem; text-align: center; pointer-events: none }
.stacks:has(li) ~ .vacant { display: none }

.floor { position: relative; border: 1.5px dashed transparent; border-radius: 10px; color: var(--row-ink) }
.floor > span { position: absolute; inset: 0; display: grid; place-items: center; font-size: 0.72rem; font-weight: 600; letter-spacing: 0.06em; text-transform: uppercase; pointer-events: none }
.floor:has(li) > span { display: none }
.floor.inviting { border-color: var(--row-color); background: #ffffff8c }
