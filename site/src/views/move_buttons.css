.place { flex: 1; padding-inline-end: 0.75rem }
