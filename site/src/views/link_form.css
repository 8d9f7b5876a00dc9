.unrecorded { justify-self: start; margin-top: -0.4rem; font-size: 0.85rem }
.relations { display: grid; grid-template-columns: repeat(auto-fit, minmax(5.5rem, 1fr)); gap: 0.4rem; width: 100% }

.relations label {
  display: flex;
  flex-direction: column;
  gap: 0.3rem;
  align-items: center;
  padding: 0.6rem 0.2rem;
  border: 1px solid var(--border);
  border-radius: var(--radius);
  cursor: pointer;
}

.relations label:has(:checked) { border-color: var(--primary-text); background: var(--paper); font-weight: 600 }

.reading {
  margin: 0;
  padding: 0.6rem;
  border-radius: var(--radius);
  background: var(--paper);
  font: italic 1.1rem var(--font-heading);
  text-align: center;
}

.standing { display: grid; gap: 0.5rem; --gap: 0.4rem }
