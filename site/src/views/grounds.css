.grounds { display: grid; gap: 0.5rem; margin: 0; padding: 0 }

li {
  display: flex;
  gap: 0.5rem;
  align-items: center;
  margin: 0;
  padding-inline-start: 0.75rem;
  border-inline-start: 2px solid var(--border);
}

.statement { flex: 1; margin: 0; font-size: 0.9rem }
cite { display: block; font-size: 0.8rem }
