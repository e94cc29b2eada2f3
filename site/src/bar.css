.bar {
  display: flex;
  flex-wrap: wrap;
  justify-content: center;
  gap: 0.25rem;
  max-width: none;
  padding: 0.75rem;
  list-style: none;
}

li {
  display: flex;
  flex: 1 1 6rem;
  flex-direction: column;
  align-items: center;
  gap: 0.15rem;
  max-width: 12rem;
  margin: 0;
  padding: 0.75rem 0.25rem;
  border-radius: 0.9rem;
}

.you { background: #ffffff12 }

/* Names can differ in any one letter, so none is cut short. A long one wraps, and its seat widens
   to keep its words whole. The margin keeps it apart from the next player's. */
.name {
  max-width: 8.5em;
  margin-inline: 0.25em;
  line-height: 1.25;
  text-align: center;
  word-break: keep-all;
  overflow-wrap: break-word;
}

.name u { white-space: pre; text-decoration-thickness: 2px }

.holdings { display: flex; gap: 0.6rem; margin: 0 }
.holdings > span { display: flex; align-items: center; gap: 0.25rem }
.prizes { color: var(--gold); font-weight: 700 }
.doing { color: #b4cfd5 }

/* A shout from an earlier round is dim. This round's light up together, when they're heard. */
.bubble {
  position: relative;
  min-width: 4rem;
  margin-bottom: 0.7rem;
  padding: 0.15rem 0.8rem;
  border-radius: 1rem;
  background: #2f6d7d;
  font: 700 clamp(1.5rem, 4vw, 2.25rem) / 1.3 var(--font-heading);
  text-align: center;
}

.bubble::after {
  content: "";
  position: absolute;
  top: calc(100% - 1px);
  left: calc(50% - 0.5rem);
  width: 1rem;
  height: 0.6rem;
  background: inherit;
  clip-path: polygon(0 0, 100% 0, 40% 100%);
}

.heard { background: var(--foam); color: var(--deep) }
.highest { background: var(--gold); rotate: -4deg; scale: 1.1 }

@media (prefers-reduced-motion: no-preference) {
  .heard { animation: pop 450ms cubic-bezier(0.3, 1.6, 0.6, 1) }
}

button, .stamp { margin-top: 0.35rem }

.stamp {
  padding-inline: 0.5rem;
  border: 2px solid;
  border-radius: 0.3rem;
  color: #8fe0c0;
  font-size: 0.9rem;
  letter-spacing: 0.08em;
  text-transform: uppercase;
  rotate: -5deg;
}

.caught { color: #ff9c80 }

/* On a phone, eight players with short names fit in two rows, which leaves your own turn in view.
   The negative margin lets nothing but a name widen a seat. */
@media (width < 40rem) {
  .bar { gap: 0; padding: 0.5rem }
  li { flex-basis: clamp(21%, 4.25rem, 25%); padding: 0.6rem 0.1rem; font-size: 0.875rem }
  li > :not(.name) { margin-inline: -1rem }
  li > :global(.avatar) { display: none }
  button { padding-inline: 0.55rem; font-size: 0.85rem }
  .doing, .stamp { font-size: 0.75rem }
}
