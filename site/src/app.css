.page {
  display: flex;
  flex-direction: column;
  gap: 0.9rem;
  max-width: 92rem;
  margin-inline: auto;
  padding: 0.8rem clamp(0.6rem, 2vw, 1.5rem) 3rem;
}

.masthead { display: flex; flex-wrap: wrap; gap: 0.5rem 2rem; align-items: center }
h1 { display: flex; gap: 0.3rem; align-items: center; margin: 0; font-size: 1.4rem; white-space: nowrap }
h1 :global(svg) { width: 2.9rem }
.listing { --background: var(--card); overflow-wrap: normal }
