.rows { display: grid; grid-template-columns: repeat(auto-fill, minmax(min(17.5rem, 100%), 1fr)); gap: 0.9rem; align-items: start }

.unit-row {
  display: grid;
  grid-template-columns: minmax(0, 1fr);
  gap: 0.5rem;
  padding: 0.65rem;
  border-radius: 18px;
  background: var(--row-wash);
  box-shadow: var(--lifted);
}

[data-hue="0"] { --row-wash: #bfe5ff; --row-color: #3d9be0; --row-ink: #12517f }
[data-hue="1"] { --row-wash: #ffcfe0; --row-color: #ee6a9b; --row-ink: #8d1f49 }
[data-hue="2"] { --row-wash: #dfd3ff; --row-color: #9173e8; --row-ink: #4c2f9c }
[data-hue="3"] { --row-wash: #ffe98f; --row-color: #d9a400; --row-ink: #684c00 }

header { display: flex; align-items: center; gap: 0.35rem; color: var(--row-ink) }
h2 { flex: 1; padding-inline-start: 0.3rem; font-size: 1.15rem; font-weight: 800; overflow-wrap: anywhere }
h3 { flex: 1; font-size: 0.85rem; font-weight: 700 }
h3 small { color: inherit; font-weight: 400 }
.stacks, .boxes { display: grid; gap: 0.3rem; margin: 0; padding: 0; list-style: none }
