.verdict { padding-top: 0; overflow: hidden; border-color: color-mix(in srgb, var(--tone) 45%, var(--border)) }

.headline {
  display: flex;
  gap: 0.5rem;
  align-items: center;
  margin: 0 calc(-1 * var(--panel-padding));
  padding: 0.65rem var(--panel-padding);
  background: color-mix(in srgb, var(--tone) 12%, var(--card));
  color: var(--tone);
  font-weight: 600;
}

.conclusion { font-size: 1.35rem; font-weight: 400; line-height: 1.5; text-wrap: pretty }
.first, .last { display: inline-block; line-height: 1.25 }
.first { border-bottom: 2px solid var(--first) }
.last { border-bottom: 2px dashed var(--last) }

.possibilities { display: grid; grid-template-columns: repeat(5, 1fr); gap: 0.2rem; margin: 0; padding: 0 }

/* On a phone a long label widens its column, and so makes its picture taller than the others. */
.possibilities li {
  position: relative;
  display: grid;
  grid-template-rows: 1fr auto;
  align-items: center;
  padding: 0.4rem 0.15rem;
  border-radius: var(--radius);
  color: var(--muted-foreground);
  font-size: 0.75rem;
  list-style: none;
  text-align: center;
  white-space: nowrap;
}

.possibilities .possible { background: var(--paper); color: var(--foreground); font-weight: 600 }
.possibilities li :global(svg) { transition: opacity 0.3s, filter 0.3s }
.possibilities li:not(.possible) :global(svg) { opacity: 0.22; filter: grayscale(1) }
