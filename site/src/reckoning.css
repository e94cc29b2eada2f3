ul { display: grid; gap: 0.25rem; padding: 0; list-style: none; overflow-wrap: anywhere }
li { display: flex; gap: 0.5rem; margin: 0 }
.opens-round:not(:first-child) { margin-top: 0.6rem }
li > :global(svg) { flex: none; margin-top: 0.2rem; color: var(--sea); fill: var(--gold) }
.forfeit > :global(svg) { color: var(--sauce); fill: none }
