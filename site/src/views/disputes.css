.stack { outline: none }
.sides { display: grid; grid-template-columns: repeat(auto-fit, minmax(min(20rem, 100%), 1fr)); gap: 0.6rem }
.account { padding: 0.6rem 0.8rem 0.8rem; border-radius: var(--radius); background: var(--paper) }
header { display: flex; flex-wrap: wrap; align-items: center; margin-bottom: 0.4rem }
header :global(svg) { margin: 0 }
h3 { flex: 1 1 auto; margin: 0; font-size: 1rem; font-weight: 400 }
h3 strong { color: var(--broken) }
