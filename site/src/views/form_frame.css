.frame { width: min(40rem, 100vw - 1rem); max-width: none }
.delete { margin-inline-end: auto }
.frame :global(p) { margin: 0 }
