.room {
  display: flex;
  gap: 0.3rem;
  overflow: hidden;
  border-bottom: 6px solid var(--row-color, var(--soft-ink));
  border-radius: 13px 13px 6px 6px;
  /* Sunlight falls in through the door. */
  background: linear-gradient(35deg, #ffe27a 0, #fff0b3 52%, transparent 52.3%), var(--paper);
  user-select: none;
  -webkit-user-select: none;
  print-color-adjust: exact;
  break-inside: avoid;
}

.door {
  width: 1.15rem;
  background: repeating-linear-gradient(#ffd23f 0 9px, #f5b800 9px 11px);
  color: var(--ink);
  font-size: 0.66rem;
  font-weight: 800;
  letter-spacing: 0.15em;
  line-height: 1.15rem;
  text-align: center;
  text-transform: uppercase;
  writing-mode: vertical-rl;
  rotate: 180deg;
}

.space { position: relative; flex: 1 }

.block {
  position: absolute;
  container-type: inline-size;
  display: grid;
  grid-template: "star picture marks" 100% / 1fr auto 1fr;
  align-items: center;
  justify-content: center;
  overflow: hidden;
  border: 1.5px solid var(--edge);
  border-radius: 5px;
  background: linear-gradient(#ffffff59 0 4px, transparent 4px) var(--fill);
  font-size: 0.95rem;
}

.movable { cursor: grab }
.movable:hover, .open, .held { z-index: 1; outline: 2px solid var(--ink) }
.block.refused { z-index: 1; outline: 3px solid var(--destructive) }
.away { opacity: 0; pointer-events: none }
.block :global(svg) { display: block; width: 0.7rem; height: 0.7rem }
.picture { grid-area: picture; display: flex; justify-content: center; width: 1.25em; font-size: min(1em, 80cqw); line-height: 1 }
.star { grid-area: star; justify-self: start; margin-left: 0.125rem }
.star :global(svg) { fill: var(--sun) }
.marks { grid-area: marks; justify-self: end; margin-right: 0.125rem }
.marks :global(svg) { fill: var(--ink) }
.fragile :global(svg) { fill: #fff; color: #8d0f3d }

/* A box that's too narrow for all three loses its picture, and then its star, as green says as much. */
@container (width < 2.85rem) {
  .star + .picture:has(+ .marks) { display: none }
}

@container (width < 2.03rem) {
  .picture:not(:only-child) { display: none }
}

@container (width < 1.65rem) {
  .star:has(~ .marks) { display: none }
}

.tag {
  position: fixed;
  z-index: 10;
  padding: 0.2rem 0.6rem;
  border-radius: 1rem;
  background: var(--ink);
  color: #fff;
  font-weight: 600;
  white-space: nowrap;
  translate: -50% -3.2rem;
  pointer-events: none;
}

.tag.refused { background: var(--destructive) }

@media (prefers-reduced-motion: no-preference) {
  .block { transition: left 180ms, bottom 180ms, width 180ms, background-color 200ms }
}
