# Almost the Same Term

A term web for legal translators. You record each meaning with its country and source, and link meanings as equal, broader, narrower, overlapping or distinct. As you hop from term to term, the page works out what can still be said about the first and the last, and shows the hop at which the chain stops supporting a translation.

It runs in the browser, with no server. It's written in Stet, whose pages are experimental, and has been tried only in Chromium.

    stet run        # serves it at http://127.0.0.1:8080, and needs Node 22.15 or later
    stet release    # writes the site to site/dist

## Using it

- **Walk a trail.** Pick terms on the map or under "Onward from", or choose a first and a last term and let the page find a route. Pick an earlier stop to go back. If other links say more than your trail does, they're shown beside it.
- **Copy the translator's note,** which is drafted in English or Spanish. Your own definitions and remarks are quoted as you wrote them, each remark beside its link. If several relations are left but equal isn't one of them, the note says that the terms aren't equivalent, which of them covers cases that the other doesn't, and whether they're known to share any.
- **Choose Full or Short,** beside the language. The choice is remembered, "Copy note" copies what's showing, and it never changes your web or your trail, or counts as a step for Undo. A short note is one paragraph for a footnote. It asserts what the full note does and cites the same links, followed and not, with your sources and reasons but no definitions or remarks. It gives a term's country only at its first mention, unless the note has two meanings that are spelled alike, such as *robo* in Spain and in Mexico. Those keep their brackets every time, since the term alone wouldn't say which is meant.
- **Settle contradictions.** That screen sets a link against the chain of others that rules it out, and you can edit either side there. It opens with the links that are in two or more of the contradictions listed: five at most, most contradictions first, with ties in the order recorded. With none to settle and no link unchecked, it's headed "Your sources agree", or "The links in force agree" while any link is aside.
- **If the search for contradictions stops at its limit,** every screen says so, and the links that it hadn't checked are marked "unchecked". A trail through one supports no translation, its note asserts nothing, and other routes keep off it. The limit is under "How long a search takes".
- **Set a link aside,** with a reason, from its form or beside it in a contradiction. It keeps all that you recorded, but trails, routes, verdicts, contradictions, the map and a note's Basis treat it as deleted. The Links screen marks it, gives its reason and can show only such links. In its form you can change the reason or restore it, and editing it leaves it aside. The page never sets anything aside itself.
- **Set aside or restore a whole source** from the form of any of its links. The page asks first, and counts the links that would change. Those already aside keep their own reasons, and links recorded later are in force.
- **The note says what you overruled.** After the Basis, "Sources not followed" lists the set-aside links that it needed you to overrule, with your reasons, and the verdict counts them. If the search for those stops at its limit, the note lists every link that's aside, and both it and the verdict say why.
- **Build your own web** with "New meaning" and "New link". It's kept only in this browser, and File downloads or opens a backup. Undo reaches back 100 changes, and lasts until you reload or another tab makes a change.
- **A slip doesn't lose work.** Escape asks before it closes a form that you've changed, though Cancel doesn't. Deleting a meaning that has links asks first, and deletes nothing if another tab changes the meaning or its links meanwhile. Replacing your web likewise replaces nothing if another tab changes it while the page asks. Declining a question leaves your web and your form as they were.
- **If the browser can't save a change,** the page says so in place of announcing it. A warning then stays at the top of the window, and of any form, until a save works. It adds that your next change will replace another tab's work, if one has saved since.
- **If the saved web can't be read,** the page warns you and offers a download of exactly the saved text. Both stay until you dismiss them.

The page opens on a sample. Try going on from *theft* to *robbery*, or compare *notario* with *notary public*. Its law is simplified and the sources of its links are invented, so don't cite it.

## The rules, and what's proved

A meaning is treated as the set of cases that it covers, which isn't empty. A *chain* is a run of links, such as your trail or a route that the page finds. An *impossible loop* is a ring of links that can't all be true, and a link is *disputed* if it's in a contradiction that the page reports. One is *unchecked* if the search stopped short of it, and a chain is *cleared* if none of its links is either. The files are in site/src, and the longer proofs in site/src/proofs.

The proofs cover the reasoning and the changes to a web. All the rules share three gaps:

- **What you see and copy is only tested.** That includes every word of a note, and that the page gives the reasoning your current web and the terms that you chose.
- **Saving is only tested,** and so is reading what other tabs have saved before a change. A tab whose save has failed stops reading, so it can overwrite their work despite rules 11, 12, 15 and 17. It warns you first.
- **Nothing is proved about how long a search takes, or when it stops.** That it stops in seconds, and only at its limit, is only tested. The rules hold wherever it stops.

1. **A broader step followed by a narrower one never establishes equivalence,** in either order. It's proved that a chain establishes equivalence just when all its hops are equal (chain.stet), and that several routes can't add up to it unless one is equal throughout (finding.stet).
2. **Identical spellings remain separate unless you link them.** It's proved that recording or respelling a meaning changes no other meaning and no link (web.stet). The reasoning is given only ids and links, so it never sees a term.
3. **Every inferred relation lists the recorded links that it rests on.** It's proved that each hop of a trail or another route says just what a recorded link says (chain.stet, routes.stet), and that if those links are true, the chain never rules out the true relation between its ends (coverage.stet).
4. **A chain supports a translation just when it settles on one relation other than distinct, and is cleared.** That's proved in both directions, so a cleared chain that only widens, or only narrows, is never refused (support.stet).
5. **A reported contradiction is real.** It's proved to be a recorded link, with a chain of other recorded links between the same meanings that rules it out and visits no meaning twice (contradictions.stet).
6. **Every link in an impossible loop is disputed, unless it's marked as unchecked.** It's proved that a link is one or the other whenever any such chain rules it out (contradictions.stet, rebuttal.stet). That the rest of an impossible loop always does rule it out is only tested.
7. **A note never vouches for anything through a link in an impossible loop.** It's proved that a note on a trail that isn't cleared asserts nothing, that all that any other note asserts follows from cleared routes between its two terms, and that no chain rules out a link of those routes. It's also proved that a note on a cleared trail says that they aren't equivalent whenever several relations are left and equal isn't one (finding.stet, note.stet).
8. **A note's Basis cites just the links that it rests on.** It's proved to have one line for each link of the routes that the note relies on, and of both sides of each reported contradiction on the trail, and no other. It's also proved that if those links are true, so is all that the note asserts (note.stet).
9. **Choosing a first and a last term finds a route between just those,** whenever any links in force connect them. That's proved, and so is that if some cleared route supports a translation, the one that's found is cleared and settles on one relation (routes.stet). That it's then never distinct, and that no cleared route says more, are only tested.
10. **Recording, changing or deleting a link touches only that link.** It's proved that every meaning and every other link stays as it was, that a valid change is accepted, and that a refused one changes nothing (web.stet).
11. **A form doesn't overwrite what another tab has changed,** unless a save has failed. It's proved that a meaning or a link is changed or deleted only if it's still as the form found it (web.stet). That the forms remember what they found, and check both ends of a link too, is only tested.
12. **A meaning takes with it only the links that you agreed to lose.** It's proved that Delete takes links with it only after you answer yes (app.stet). It's also proved that it goes ahead just when the meaning and its links are still those that the page looked up, and otherwise changes nothing (web.stet). That the page looks them up before it asks, and that declining leaves your web and your form alone, are only tested.
13. **Nothing that the page concludes rests on a link that you've set aside.** It's proved that the links in force are just those with no reason (web.stet), and that a note drafted from them has no set-aside link in its Basis (note.stet). By rules 3 and 5, trails, routes and contradictions use only the links that they're given. That the page gives them, and the map, just the links in force is only tested.
14. **A note owns up to all that it needed you to overrule.** A note on a trail that isn't cleared is proved to list nothing, since it asserts nothing. For any other, it's proved that the list is enough: if you restored all the set-aside links that it omits, no chain through them would rule out a link of the Basis. It's also proved that each listed link is aside and, unless the note says that the search stopped, is in an impossible loop with a link of the Basis, whose other set-aside links are listed too (overruled.stet, note.stet). That restoring the omitted links would leave the Basis wholly undisputed is only tested, as in rule 6.
15. **Setting aside and restoring never change what a link says, or touch any other link.** It's proved that only the reasons of the chosen link or source change, that a source's links that are already aside keep theirs, and that editing a link keeps its reason. It's proved that each action goes ahead just when the link, or the source's links, are still those that the page looked up (web.stet), and for a source only after you answer yes (app.stet). That the page looks them up before it asks is only tested.
16. **A short note asserts just what the full note does, and cites the same links.** It's proved that it draws the same conclusion, and has one statement for each link of the Basis and each that wasn't followed, in the same order, and no other (short_note.stet). It's also proved to pick the right mentions to shorten: those of a meaning that was mentioned earlier, if no other in the note is spelled alike (mentions.stet). Telling which terms are spelled alike is only tested, and so is writing each one with or without its country.
17. **Replace removes only the web that it asked about.** It's proved that it goes ahead just when the web is still the one that the page looked up, and otherwise changes nothing (web.stet). That the page looks it up before it asks is only tested.

## What's only tested

- That the reasoning says all that can be said. The table of relations is compared with every Venn diagram of three meanings. On generated webs of six meanings, separate models of Venn diagrams and of paths confirm which links are disputed, that the rest can all be true, that the routes rule out all that can be, which route is best, and what a note asserts, cites and lists as not followed.
- That the page gives the reasoning its current web, contradictions, unchecked links and chosen terms.
- That the search finishes on webs of a few dozen equal meanings with a wrong link beside them, however they're joined, and stops on one that was built to defeat it.
- That choosing Full or Short is remembered, and leaves your web, your trail and Undo alone.
- Everything that's drawn or worded, including the map, the note, the order of right-to-left writing, the numbering of senses, the links to doubt first and the hop that's marked as ending support.
- The forms, the pickers, the question at Escape, Undo, saving and the warnings when it fails, backups, the offer of a web that can't be read, two tabs at once, a phone's screen, long terms, a web of 1,000 meanings, and that hierarchies of 4,000 are searched for contradictions in seconds, and one of 3,000 for the links that a note didn't follow.

## What's checked as the page runs

A web that's read from a backup or from the browser's storage is refused unless each link joins two different recorded meanings, a new record couldn't take an id that's in use, and no term, country, source or reason is blank. A backup is also refused as damaged if its next id is above 2^53.

## How long a search takes

The page waits for the search for contradictions at every load and every change to a link. Its limit is counted in *steps*, so a web gets the same answers on every device. Looking along one link is a step, and coming to a meaning is five. The limits are in site/src/budget.stet.

- **A quick search of every link may take 50 million steps.** That's enough for about 60 meanings with every pair linked at random, or a hierarchy of 5,000.
- **A full search of the links that are still in doubt may take 30 million more.** Only tangled contradictions need it.
- **Each hop's search for links not followed may take 30 million.**

In Chromium, each reaches its limit in 3 to 5 seconds, and later on a slow device or where chains run to hundreds of links.

| Web | A load |
|-|-|
| 20 equal meanings, with one wrong link in a tangle beside them | 1 s |
| 48 meanings with every pair linked at random, and 1,074 contradictions | 2 s |
| A hierarchy of 1,000, with 1,098 contradictions | 3 s |
| 36 meanings that were tangled on purpose, where the search stops | 3 s |
| 48 meanings with every pair linked ten times, where it stops too | 5 s |

Hops were measured in Chromium, from the click to the next frame, on webs of 3,000 meanings and up to 6,000 links, most of them hierarchies. Choosing a last term takes about as long.

| Set aside | A usual hop | The slowest |
|-|-|-|
| Nothing | 0.05 s | 0.1 s |
| 500 links that agree with the rest | 0.07 s | 0.1 s |
| 500 wrong links, between meanings drawn at random | 0.2 s | 0.4 s |
| 500 wrong links, all from the top heading | 0.3 s | 0.8 s |

Setting aside or restoring is a change to a link, so it waits for the search for contradictions.

## The owner's decisions

- **Two tabs' webs aren't merged after a failed save.** If one tab couldn't save and another has saved since, the first warns that its next change will replace the other's work. Until then it goes by its own web, even when it deletes a meaning.
- **The search for contradictions doesn't run in the background.** On a web that can't be searched in seconds, it may stop and say so.

## Decisions where the brief is silent

- A chain that shows some shared cases, but can't say how the terms differ, doesn't support a translation.
- A link that contradicts others is saved, since real sources do disagree. Every link in the loop is then disputed, and the page doesn't guess which is wrong. Where contradictions are tangled together, the page lists enough of them to show every disputed link, so another loop through the same links may show only once one is settled.
- Meanings whose term and country read the same are numbered as senses. A country that the page suggests counts as one in either language, so Spain is España.
- Links have the same source only if its text is identical, so capitals and page numbers tell sources apart.
- Setting aside or restoring from a link's form doesn't save what you've typed there. The form stays open if you've changed anything, and otherwise closes.
- A note's list isn't always the shortest that would do. It has all the set-aside links of each impossible loop that the search finds.
- In a short note, two meanings are spelled alike if their terms read the same but for capitals, or a straight or curly apostrophe. An accent tells them apart. Senses are numbered only where the capitals and apostrophes match too. Only the meanings in that note count, and a term inside your source or reason isn't a mention.
- In a note, each of your texts that has right-to-left writing gets an invisible left-to-right mark on each side, which is copied with it and keeps it in its place. Other texts get none. That was tried in Chromium's text fields, and not in a word processor.
- A line break in a term, country, source or reason, as from a backup that was edited by hand, becomes a space in a short note, so that it stays one paragraph.
- The Meanings screen counts a meaning's set-aside links with its others.
- Enter in a filled picker's list only closes the list, unless you've typed or moved to a meaning in it.
- A form counts as changed while any field differs from how it opened, even by a search for a meaning that you haven't picked yet.
- When a form is refused for another tab's change, what you typed stays in it, and isn't merged.
- Each saved web that can't be read has a warning of its own, including one that an earlier version of the page set aside. If the browser has no room to set one aside, your changes aren't saved until you dismiss it, and the page says that it couldn't save.
- Dismissing that warning doesn't ask. If there's room, the last text that you dismissed stays under the storage key `dismissed-web`, which the page doesn't offer.
- A trail never visits a meaning twice, and each tab has its own.
- The map shows up to 14 meanings: the trail's latest stops, and those nearest to its end. A card shows up to 40 characters of its term, on two lines where needed, and in smaller letters if it still wouldn't fit. A long country is cut, but never a sense's number.
- Opening a backup replaces the web, and doesn't merge with it.

The page uses Stet's look, data_table, zoomable, undo, uploads, icons, dialog, toasts, tabs, menus, tooltips and combobox. It leaves out tree_view, since a web has loops; panes, since the two columns scroll as one page and interleave on a phone; and shortcuts, since it has no keys of its own. "Discard your changes?" is an AlertDialog and not `dialog.confirm`, which repeated presses of Escape don't reliably close over a form.
