.progress { display: flex; flex-wrap: wrap; align-items: center; gap: 0.3rem }
.progress strong { margin-inline-end: 0.5rem }
.progress i:has(+ .badge) { margin-inline-end: 0.5rem }
.progress i { width: 0.7rem; height: 0.7rem; border: 2px solid var(--sea); border-radius: 50% }
.progress .past { background: var(--sea) }
.progress .now { border-color: var(--sauce); background: var(--sauce) }

.station { display: grid; grid-template-columns: repeat(auto-fit, minmax(min(22rem, 100%), 1fr)); gap: 1rem }

.station :global(.turn) {
  display: flex;
  flex-direction: column;
  align-items: center;
  justify-content: center;
  gap: 0.75rem;
  max-width: none;
  text-align: center;
}

.station :global(.turn h2) { margin: 0; font: 700 1.5rem / 1.2 var(--font-heading) }
.waiting { overflow-wrap: anywhere }
.station :global(.loud) { align-self: center; min-width: 12rem }
