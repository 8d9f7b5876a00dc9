.choices { display: grid; grid-template-columns: repeat(auto-fill, minmax(min(16rem, 100%), 1fr)); gap: 0.6rem }

.choice {
  display: grid;
  gap: 0.25rem;
  align-content: start;
  justify-content: stretch;
  justify-items: start;
  padding: 0.6rem 0.8rem;
  border: 1px solid var(--border);
  border-radius: var(--radius);
  text-align: start;
}

.choice:hover { border-color: var(--primary-text); background: var(--paper) }
.choice small { color: var(--muted-foreground) }
.lookalike { --gap: 0.1rem 0.5rem; font-size: 0.85rem }
