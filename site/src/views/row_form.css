.add-row { min-height: 3rem; border: 2px dashed #d9b44a; border-radius: 18px; color: var(--soft-ink) }
