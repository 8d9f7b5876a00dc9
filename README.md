# Almost the Same Term

A term web for legal translators. You record each meaning with its country and source, and link meanings as equal, broader, narrower, overlapping or distinct. As you hop from term to term, the page works out what can still be said about the first and the last, and shows the hop at which the chain stops supporting a translation.

It runs in the browser, with no server. It's written in Stet, whose pages are experimental, and has been tried only in Chromium.

    stet run        # serves it at http://127.0.0.1:8080, and needs Node 22.15 or later
    stet release    # writes the site to site/dist

## Using it

- **Walk a trail.** Pick terms on the map or under "Onward from", or choose a first and a last term and let the page find a route. Pick an earlier stop to go back. If other links say more than your trail does, they're shown beside it.
- **Copy the translator's note,** which is drafted in English or Spanish. Your own definitions and remarks are quoted as you wrote them.
- **Settle contradictions.** That screen sets a link against the chain of others that rules it out, and you can edit either side there.
- **Build your own web** with "New meaning" and "New link". It's kept only in this browser, and File downloads or opens a backup. Undo lasts until you reload, or another tab makes a change.

The page opens on a sample. Try going on from *theft* to *robbery*, or compare *notario* with *notary public*. Its law is simplified and the sources of its links are invented, so don't cite it.

## The rules, and what's proved

A meaning is treated as the set of cases that it covers, which isn't empty. The files are in site/src.

1. **A broader step followed by a narrower one never establishes equivalence,** in either order. It's proved that a chain establishes equivalence just when all its hops are equal (chain.stet), and that several routes can't add up to it unless one is equal throughout (finding.stet).
2. **Identical spellings remain separate unless you link them.** It's proved that recording or respelling a meaning changes no other meaning and no link (web.stet). The reasoning is given only ids and links, so it never sees a term.
3. **Every inferred relation lists the recorded links that it rests on.** It's proved that each hop of a trail or another route says just what a recorded link says (chain.stet, routes.stet), and that if those links are true, the chain never rules out the true relation between its ends (coverage.stet). The links that are chosen for a note to cite include every hop of the routes that it relies on (note.stet). Writing them out, on the page and in the note, is only tested.
4. **A chain supports a translation only if it settles on one relation other than distinct, and uses no disputed link.** That's proved, given the disputed links (support.stet). Finding all of those is only tested.
5. **A reported contradiction is real.** It's proved to be a recorded link, with a chain of recorded links between the same meanings that rules it out (contradictions.stet).

## What's only tested

- That nothing is missed. The table of relations is compared with every Venn diagram of three meanings. On generated webs of six meanings, a separate model confirms that the routes rule out all that can be, and that the links left undisputed can all be true.
- Everything that's drawn or worded, including the map and the note.
- The forms, Undo, saving, backups, two tabs at once, a phone's screen, and a web of 1,000 meanings.

## Decisions where the brief is silent

- A chain that shows some shared cases, but can't say how the terms differ, doesn't support a translation.
- A link that contradicts others is saved, since real sources do disagree. Every link in the loop is then disputed, and the page doesn't guess which is wrong. Where contradictions are tangled together, a longer one may show only once a shorter one is settled.
- A trail never visits a meaning twice, and each tab has its own.
- The map shows up to 14 meanings: the trail's latest stops, and those nearest to its end.
- Opening a backup replaces the web, and doesn't merge with it.

The page uses Stet's look, data_table, zoomable, undo, uploads, icons, dialog, toasts, tabs, menus, tooltips and combobox. It leaves out tree_view, since a web has loops; panes, since the two columns scroll as one page and interleave on a phone; and shortcuts, since it has no keys of its own.
