.toolbar { --secondary: var(--paper); display: flex; align-items: center; gap: 0.4rem }
