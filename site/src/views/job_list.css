ol { display: grid; grid-template-columns: minmax(0, 1fr); gap: 0.25rem; max-height: 15rem; margin: 0; padding: 0; overflow: auto; list-style: none }
li { display: flex; align-items: center; margin: 0; border: 1.5px solid #ecdcb4; border-radius: 10px; background: var(--paper) }

/* However the list is scrolled, she can see whose stars are shown. */
.chosen { position: sticky; inset: 0; z-index: 1; border-color: var(--ink); background: #ffe98f }

.job { display: flex; flex: 1; align-items: center; gap: 0.4rem; min-width: 0; min-height: 2.1rem; padding-inline: 0.55rem; border-radius: 8px; outline-offset: -2px; text-align: start }
.job-name { flex: 1; min-width: 0; font-weight: 600 }
.job-count { flex: none; color: var(--orange-ink); font-size: 0.8rem; white-space: nowrap }
.job-count.is-clear { color: var(--green-ink) }
