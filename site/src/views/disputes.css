.stack { outline: none }
.sides { display: grid; grid-template-columns: repeat(auto-fit, minmax(min(20rem, 100%), 1fr)); gap: 0.9rem 2.5rem }
h3 { margin: 0 0 0.5rem; font-size: 0.9rem; font-weight: 400 }
h3 strong { color: var(--broken) }
