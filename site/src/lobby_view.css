.invitation { display: grid; justify-items: center; gap: 0.5rem; padding: 1.5rem }
.code { color: var(--gold); font: 700 2.25rem ui-monospace, monospace; letter-spacing: 0.12em; user-select: all }
h2 small { margin-inline-start: 0.4rem; font: 0.9rem var(--font-sans) }
.list > li { align-items: center; gap: 0.75rem }
.alert { max-width: none }
