ol {
  display: grid;
  grid-template-columns: repeat(auto-fit, minmax(12rem, 1fr));
  gap: 1.25rem 2rem;
  padding: 0;
  list-style: none;
}

li { margin: 0 }
h3 { display: flex; align-items: center; gap: 0.5rem; color: var(--sea) }
p { margin-top: 0.25rem; color: var(--muted-foreground); font-size: 0.925rem }
