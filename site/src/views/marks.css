.mark { display: inline-flex; align-items: center; gap: 0.15rem; padding-inline: 0.3rem; border-radius: 1rem; font-size: 0.72rem; font-weight: 600 }
.mark :global(svg) { width: 0.7rem; height: 0.7rem }
.heavy { background: var(--ink); color: #fff; print-color-adjust: exact }
.fragile { background: #fff; color: #b3164f; box-shadow: inset 0 0 0 1px #ee9cba }
