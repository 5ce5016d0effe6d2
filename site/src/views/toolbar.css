.toolbar { --secondary: var(--paper); display: flex; flex: 1 1 26rem; min-width: 0; align-items: center; gap: 0.4rem }
