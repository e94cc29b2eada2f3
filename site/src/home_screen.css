.contest {
  display: flex;
  align-items: center;
  justify-content: space-between;
  gap: 1rem;
  padding-block: 1rem;
  color: inherit;
  text-decoration: none;
}

.contest:hover { border-color: var(--sea) }
