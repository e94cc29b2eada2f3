small { display: flex; align-items: center; gap: 0.35rem }

.ice {
  --oyster: clamp(2.1rem, 8vw, 3.25rem);
  display: flex;
  flex: 1;
  flex-wrap: wrap;
  align-items: center;
  place-content: center;
  min-height: 9rem;
  padding: 1rem;
  border: 6px solid var(--steel);
  border-radius: 2.5rem;
  background: radial-gradient(var(--frost), var(--ice));
  box-shadow: inset 0 2px 10px #0b334033;
  color: var(--muted-foreground);
}

.crowded { --oyster: clamp(1.4rem, 5vw, 2rem) }
.ice > :global(svg) { width: var(--oyster); height: var(--oyster) }
.tally strong { font-size: 1.5rem }
.owed { color: var(--sauce) }

@media (prefers-reduced-motion: no-preference) {
  .ice > :global(.fresh) { animation: pop 300ms backwards ease-out }
}
.at-stake { margin: 0; color: var(--sauce); font-weight: 600 }
