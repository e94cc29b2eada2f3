.contest {
  display: flex;
  align-items: center;
  flex-wrap: wrap;
  gap: 0.5rem;
  padding-block: 1rem;
  color: inherit;
  text-decoration: none;
}

.contest:hover { border-color: var(--sea) }
.contest > div { flex: 1 1 10rem; overflow-wrap: anywhere }
.contest h3 { margin: 0; font: 700 1.25rem var(--font-heading) }
.won { background: var(--gold); color: var(--deep) }
.empty { border: 2px dashed var(--border); border-radius: 1.25rem }
.mascot { width: 5rem; height: 5rem; rotate: 20deg }
