.box {
  flex: 1;
  min-width: 0;
  border: 1.5px solid var(--edge);
  border-radius: 10px;
  background: var(--wash);
  color: var(--ink);
  transition: background-color 200ms, border-color 200ms;
}

.lid { display: grid; grid-template-columns: auto minmax(0, 1fr); align-items: center; gap: 0 0.5rem; padding: 0.3rem 0; text-align: start }
.emoji { grid-row: span 2; font-size: 1.3rem }
.name { font-weight: 700; line-height: 1.25; overflow-wrap: anywhere }
.notes { display: flex; flex-wrap: wrap; align-items: center; gap: 0.1rem 0.3rem; color: var(--status-ink); font-size: 0.72rem }
.mark { display: inline-flex; align-items: center; gap: 0.15rem; padding-inline: 0.3rem; border-radius: 1rem; font-weight: 600 }
.mark :global(svg) { width: 0.7rem; height: 0.7rem }
.heavy { background: var(--ink); color: #fff }
.fragile { background: #fff; color: #b3164f; box-shadow: inset 0 0 0 1px #ee9cba }
