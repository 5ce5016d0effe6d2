.row { --gap: 1.5rem }
.kinds { display: flex; flex-wrap: wrap; gap: 0.1rem }
.kinds button { display: grid; place-items: center; width: 2.05rem; height: 2.05rem; border-radius: 10px; font-size: 1.25rem }
.kinds button:hover { background: var(--secondary) }
.kinds button[aria-pressed="true"] { background: var(--sun); box-shadow: inset 0 0 0 2px var(--ink) }
