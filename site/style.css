@import "stet/look";

/* What several views share is here. A view's own styles are beside it, in src/views. */
@palette { color: #27467a; gray: warm }

:root {
  --font-heading: "Iowan Old Style", "Palatino Linotype", Palatino, Georgia, "Liberation Serif", serif;
  --radius: 6px;
  --panel-padding: clamp(0.75rem, 2vw, 1.1rem);
  --paper: light-dark(#f6f2e9, #161513);

  /* The trail's first and last terms have these colors wherever they're drawn. */
  --first: light-dark(#27569e, #86b0f2);
  --last: light-dark(#9a3f86, #e59bd4);

  --holds: light-dark(#1d6b45, #6fd19e);
  --caution: light-dark(#85590a, #e8bb62);
  --broken: light-dark(#b02a24, #f7918a);
}

html, body { background: var(--paper) }
cite { color: var(--muted-foreground); font-style: normal }

[data-tone="success"] { --tone: var(--holds) }
[data-tone="warning"] { --tone: var(--caution) }
[data-tone="danger"] { --tone: var(--broken) }

.panel {
  display: grid;
  grid-template-columns: minmax(0, 1fr);
  gap: 0.75rem;
  padding: var(--panel-padding);
  border: 1px solid var(--border);
  border-radius: 10px;
  outline: none;
  background: var(--card);
  overflow-wrap: anywhere;
}

.panel.empty { padding-block: 4rem }
:where(.panel) h2 { margin: 0; font-size: 1.15rem }
:where(.panel) p { margin: 0 }
.panel > header { display: flex; flex-wrap: wrap; gap: 0.5rem 1rem; align-items: start; justify-content: space-between }
.panel > header > :first-child { flex: 1 1 14rem }

/* Terms wrap outside a panel too, or a long one would hide its country. */
dialog :is(h2, p), [role="option"], .toast { white-space: normal; overflow-wrap: anywhere }

/* Otherwise a term, a country and a source that are written from right to left change places. */
.term > *, cite { unicode-bidi: isolate }

h2 .term { display: inline-block }
.term i { font-family: var(--font-heading); font-size: 1.12em; font-weight: 700 }
.term .place { color: var(--muted-foreground); font-family: var(--font-sans); font-size: max(0.72em, 0.78rem); font-weight: 400 }

.tag {
  padding: 0.1rem 0.55rem;
  border-radius: 0.7rem;
  background: color-mix(in srgb, var(--tone) 12%, var(--card));
  color: var(--tone);
  font-size: 0.75rem;
  font-weight: 600;
}

.pair { display: grid; grid-template-columns: repeat(auto-fit, minmax(13rem, 1fr)); gap: 0.5rem 1rem }
