.web, .legend { --ink: light-dark(#8c8373, #948c7d) }
.web { display: block; box-sizing: content-box; width: 100% }

/* The zoom buttons need a strip of their own, unless there's room beside the cards. */
.web.broad { padding-bottom: 2.75rem }

@media (width < 85rem) {
  .web { padding-bottom: 2.75rem }
}

.walked { --ink: var(--foreground) }
.disputed { --ink: var(--broken); color: var(--broken) }

path { fill: none; stroke: var(--ink) }
.wedge { fill: var(--ink); stroke: none }
.equal { stroke-width: 7 }
.gap { stroke: var(--card); stroke-width: 3 }
.overlapping { stroke-width: 3; stroke-dasharray: 10 6 }
.distinct { stroke-width: 2.5; stroke-dasharray: 0 6; stroke-linecap: round }

.highlight { stroke: light-dark(#fbe49a, #59491a); stroke-width: 26; opacity: 0; transition: opacity 0.3s }
.walked .highlight { opacity: 1 }

.meaning { cursor: pointer; outline: none; text-anchor: middle }
.meaning rect { fill: var(--paper); stroke: var(--border); stroke-width: 1.5; transition: fill 0.3s }
.visited rect { fill: var(--card); stroke: var(--foreground) }
.first rect { fill: color-mix(in srgb, var(--first) 14%, var(--card)); stroke: var(--first); stroke-width: 2.5 }

.last rect {
  fill: color-mix(in srgb, var(--last) 14%, var(--card));
  stroke: var(--last);
  stroke-width: 2.5;
  stroke-dasharray: 7 4;
}

.meaning:hover rect { stroke: var(--foreground) }
.meaning:focus-visible rect { stroke: var(--foreground); stroke-width: 4 }

.word { fill: var(--foreground); font-family: var(--font-heading); font-style: italic; font-weight: 700 }
.country { fill: var(--muted-foreground) }

.legend { display: flex; flex-wrap: wrap; gap: 0.2rem 1.3rem; margin: 0; padding: 0; color: var(--muted-foreground); font-size: 0.8rem }
.legend li { display: flex; gap: 0.35rem; align-items: center; margin: 0 }
.legend .hint { margin-inline-start: auto }
