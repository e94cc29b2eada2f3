ul { display: grid; gap: 0.6rem; padding: 0; list-style: none; text-align: start; overflow-wrap: anywhere }
li { display: flex; gap: 0.5rem; margin: 0 }
li > :global(svg) { flex: none; margin-top: 0.2rem; color: var(--sea) }
.caught > :global(svg) { color: var(--sauce) }
