.explorer { display: grid; grid-template-columns: minmax(0, 1fr) minmax(22rem, 29rem); gap: 1rem; align-items: start }
.column { display: grid; grid-template-columns: minmax(0, 1fr); gap: 1rem }

/* In one column, the verdict comes straight after the map and the note comes last. */
@media (width < 60rem) {
  .explorer { grid-template-columns: minmax(0, 1fr) }
  .column { display: contents }
  .term-web { order: -2 }
  .column :global(.verdict) { order: -1 }
  .column :global(.note) { order: 1 }
}
