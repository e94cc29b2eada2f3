.stepper { display: grid; grid-template-columns: 3rem 9rem 3rem; align-items: center; gap: 0.75rem }
.stepper button { height: 3rem; padding: 0; border-radius: 50% }
.stepper input { width: 100%; height: 4rem; font: 700 2.5rem var(--font-heading); text-align: center }
.picks { justify-content: center }
.risk { color: var(--sea) }
.risk.bluff { color: var(--sauce) }

/* It keeps its line while it's empty, so that the button below stays put. */
.chance { min-height: 1lh; margin: 0; font-weight: 600 }

/* The button below stays put when this wraps onto a second line. */
@media (width < 40rem) {
  .risk { min-height: 2lh }
}
