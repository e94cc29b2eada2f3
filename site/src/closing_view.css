.result { display: grid; justify-items: center; gap: 0.5rem; padding: 1.75rem 1rem; text-align: center }
.result > *, .heading > * { margin: 0 }
.result h1 { font-size: clamp(1.75rem, 6vw, 3rem) }
.result button { white-space: normal; overflow-wrap: anywhere }
.cup { width: 3rem; height: 3rem; color: var(--gold) }

.standings {
  display: grid;
  grid-template-columns: repeat(auto-fit, minmax(min(21rem, 100%), 1fr));
  gap: 1rem;
  max-width: none;
  padding: 0;
  list-style: none;
}

.standings > li { display: grid; align-content: start; gap: 0.5rem; margin: 0 }
.heading { display: flex; align-items: center; gap: 0.6rem }
.heading h3 { flex: 1 }
.first { background: var(--gold); color: var(--deep); font-weight: 700 }
.story { font-size: 0.925rem }

@media (prefers-reduced-motion: no-preference) {
  .cup { animation: pop 600ms cubic-bezier(0.3, 1.6, 0.6, 1) }
}
