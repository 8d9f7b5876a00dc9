.venn { display: block; width: 100%; max-width: 4.25rem; margin-inline: auto }
circle { stroke-width: 1.5; fill-opacity: 0.28 }
.first { fill: var(--first); stroke: var(--first) }
.last { fill: var(--last); stroke: var(--last); stroke-dasharray: 4 3 }
