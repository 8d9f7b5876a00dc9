.frame { width: min(40rem, 100vw - 1rem); max-width: none }
.delete { margin-inline-end: auto }
.frame :global(p) { margin: 0 }

/* At the top of the window, the warning isn't covered by a question that's asked over the form. */
.frame:has(:global(.unsaved)) { margin-top: 0.5rem }
.frame > :global(.unsaved) { top: -1.5rem; margin-bottom: 1rem }
