.place { flex: 1; max-width: calc(100vw - 10rem); margin-inline-end: auto; white-space: normal; overflow-wrap: anywhere; padding-inline-end: 0.75rem }
