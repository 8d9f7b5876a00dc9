.explorer { display: grid; grid-template-columns: minmax(0, 1fr) minmax(22rem, 29rem); gap: 1rem; align-items: start }
.column { display: grid; grid-template-columns: minmax(0, 1fr); gap: 1rem }

@media (width < 60rem) {
  .explorer { grid-template-columns: minmax(0, 1fr) }
}
