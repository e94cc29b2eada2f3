.front { display: flex; flex-wrap: wrap; gap: 1.5rem }
.entrance { flex: 1 1 20rem; align-self: center }
.pitch { display: grid; flex: 9 1 24rem; place-content: center; gap: 1rem; padding: 2.5rem 1.5rem; text-align: center }
.pitch > * { margin: 0 auto }
.pitch h1 { font-size: clamp(2.1rem, 6vw, 3.5rem) }
.pitch > p { max-width: 28rem; font-size: 1.1rem }

.boast {
  width: fit-content;
  margin: 0 auto 1.25rem;
  padding: 0.3rem 1.2rem;
  border-radius: 1.25rem 1.25rem 1.25rem 0;
  background: var(--gold);
  color: var(--deep);
  font: 700 2rem var(--font-heading);
  rotate: -5deg;
}

.oysters { display: flex }
.oysters > :global(svg) { width: clamp(2.2rem, 6vw, 4.25rem); height: auto }
