.wide { min-width: 0 }
.wide :global(:is(th, td):last-child) { padding-inline-end: 1rem }
.columns { --column-width: 18rem }
.crowded > section { flex-basis: 100% }
.entry { display: inline-flex; flex-direction: column; align-items: end; line-height: 1.3 }
.entry strong { display: flex; align-items: center; gap: 0.3rem }
.won, .passed { margin-inline-end: -0.4rem; padding-inline: 0.4rem; border-radius: 0.5rem }
.won { background: var(--gold); color: var(--deep) }
.forfeited { outline: 2px dashed var(--sauce); outline-offset: -2px; background: none; color: inherit }
.passed { box-shadow: inset 0 0 0 2px var(--sea) }
.passed > :global(svg) { color: var(--sea); fill: var(--gold) }
.entry :global(svg) { width: 0.9em; height: 0.9em }
.entry small { color: var(--muted-foreground) }
.entry :is(.fate, .note) { color: inherit; font-weight: 600 }
.wide :global(tbody :is(th, td)) { vertical-align: top }
.entry .bluff { color: var(--sauce) }
.wide :global(th:first-child) { width: 4rem }

/* A note wraps, so that it doesn't widen its column on a phone. */
.entry .note { white-space: normal; text-align: end }

/* A long name wraps, or it would push the other columns off the screen. */
.wide :global(thead th) { max-width: 8rem; white-space: normal; overflow-wrap: break-word; vertical-align: bottom }
