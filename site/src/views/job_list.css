ol { display: grid; grid-template-columns: minmax(0, 1fr); gap: 0.25rem; max-height: 15rem; margin: 0; padding: 0; overflow: auto; list-style: none }
li { display: flex; align-items: center; margin: 0; border: 1.5px solid #ecdcb4; border-radius: 10px; background: var(--paper) }

/* However the list is scrolled, she can see whose stars are shown. */
.chosen { position: sticky; inset: 0; z-index: 1; border-color: var(--ink); background: #ffe98f }

.job { display: flex; flex: 1; align-items: center; gap: 0.4rem; min-width: 0; min-height: 2.1rem; padding-inline: 0.55rem; border-radius: 8px; outline-offset: -2px; text-align: start }
.job-name { flex: 1; min-width: 0; font-weight: 600 }
.job-count { flex: none; color: var(--orange-ink); font-size: 0.8rem; white-space: nowrap }
.job-count.is-clear { color: var(--green-ink) }

/* On a phone, the jobs are one line that scrolls sideways, however many there are. */
@media (width < 46rem) {
  .jobs { grid-template-columns: minmax(0, 1fr) auto; gap: 0.1rem; padding: 0.35rem 0.2rem 0.35rem 0.4rem }
  .jobs > header { order: 1 }
  .jobs h2 { display: none }
  ol { display: flex }
  li { flex: none; max-width: 60% }
  .job { gap: 0.3rem; padding-inline: 0.4rem 0; font-size: 0.8rem }
  .job-name { overflow: hidden; text-overflow: ellipsis; white-space: nowrap }
}
