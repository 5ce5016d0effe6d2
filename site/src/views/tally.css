.tally { border-color: var(--orange) }
.headline { display: flex; align-items: center; gap: 0.75rem; font: 700 1.1rem/1.2 var(--font-heading) }
strong { min-width: 2ch; color: #dd5405; font-size: 4rem; font-weight: 800; line-height: 1; text-align: center; flex: none }
.is-clear { border-color: var(--green) }
.is-clear strong { color: var(--green-ink) }
.summary { min-height: 2lh; color: var(--soft-ink) }
.refused { color: var(--destructive); font-weight: 600 }

.corridor {
  display: flex;
  flex-wrap: wrap-reverse;
  align-content: flex-start;
  justify-content: center;
  gap: 2px;
  min-height: 4.1rem;
  border-bottom: 4px solid var(--ink);
}

.corridor span {
  display: grid;
  place-items: center;
  width: 1.95rem;
  height: 1.75rem;
  border: 1.5px solid #d9661b;
  border-radius: 5px;
  background: var(--orange);
}

.corridor b { align-self: center; padding-inline: 0.3rem }
.corridor em { padding-bottom: 0.9rem; color: var(--green-ink); font-style: normal; font-weight: 600 }

@media (prefers-reduced-motion: no-preference) {
  .corridor span { animation: set-down 300ms ease-out }
}

@keyframes set-down { from { translate: 0 -1rem; opacity: 0 } }

/* On a phone, this is a bar that stays at the top of the screen. */
@media (width < 46rem) {
  .tally {
    position: sticky;
    top: 0.25rem;
    z-index: 5;
    gap: 0.1rem;
    padding: 0.5rem 0.65rem;
    box-shadow: var(--lifted);
  }

  .tally > footer { gap: 0.2rem }
  .tally > footer > button { padding-inline: 0.3rem; font-size: 0.8rem }
  .headline { gap: 0.5rem; font-size: 0.95rem }
  strong { font-size: 2.4rem }
  .corridor { display: none }
  .summary { font-size: 0.75rem; line-height: 1.25 }
}
