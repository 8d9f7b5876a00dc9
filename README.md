# Almost the Same Term

This page helps a legal translator whose term has only a partial match abroad. You record each meaning with its country and source, and link meanings as equal, broader, narrower, overlapping or distinct. As you hop from term to term, the page works out what can still be said about the first and the last, and warns you when the chain stops supporting a translation. It also exposes contradictions among your sources, and drafts a translator's note.

It runs in the browser with no server, and has been tried only in Chromium. To start it, you need Stet and Node 22.15 or later. Run this command in the project's folder, and open http://127.0.0.1:8080.

    stet run

## An example

The page opens on a sample. Its law is simplified and the sources of its links are invented, so don't cite it.

1. Type `hurto` under "First term", and press Enter.
2. Type `vol` under "Last term", and press Enter. The page finds a route through *robo* in Mexico, and says "This chain supports a translation with a note".
3. Click "Short" above the draft of the note, and then "Copy note". You have copied this:

> Translator’s note: “hurto” (Spain) is narrower than “vol” (France), which also covers other cases. Basis: “hurto” is narrower than “robo” (Mexico) [Sample handbook]; “robo” is equal to “vol” [Sample dictionary].

To see a chain break, go on to *theft* and then *robbery* under "Onward from". To see a contradiction, compare *notario* with *notary public*. To use your own terms, click "Start my own web", and then "New meaning" and "New link".

## What is proved, and what is only tested

A meaning is treated as the set of cases that it covers, which isn't empty. A *chain* is a run of links, such as your trail. An *impossible loop* is a ring of links that can't all be true. A link is *in force* unless you've set it aside with a reason. It's *disputed* if it's in a contradiction that the page reports, and *unchecked* if the search for contradictions stopped short of it. A chain is *cleared* if none of its links is either.

These rules are proved for every web, wherever a search stops, except where one says that a part is only tested.

1. **A broader step followed by a narrower one never establishes equivalence,** in either order. A chain establishes it just when all its hops are equal, and several routes can't add up to it unless one is equal throughout.
2. **Identical spellings remain separate unless you link them.** Recording or respelling a meaning changes no other meaning and no link, and the reasoning never sees a term.
3. **Every inferred relation rests on the recorded links that it lists.** Each hop says just what a recorded link says. If those links are true, the chain never rules out the true relation between its ends.
4. **A chain supports a translation just when it's cleared and settles on one relation other than distinct.** So a cleared chain that only widens, or only narrows, is never refused.
5. **Choosing two terms finds a route between them whenever links in force connect them.** If some cleared route supports a translation, the one that's found is cleared and settles on one relation. It's only tested that this relation is never distinct, and that no cleared route says more.
6. **Each reported contradiction is real, and none goes unmarked.** A contradiction is a recorded link, with a chain of other links that rules it out and visits no meaning twice. Any link that such a chain rules out is disputed or unchecked. It's only tested that the rest of an impossible loop always does rule out each of its links.
7. **A note asserts only what follows from the links that it cites.** On a trail that isn't cleared, it asserts nothing. Any other note follows from cleared routes, whose links no chain rules out, and says that the terms aren't equivalent whenever several relations are left and equal isn't one. The Basis cites just the links of the routes that the note relies on, and both sides of each contradiction on the trail. If those links are true, so is what the note asserts.
8. **A note rests on no link that you've set aside, and owns up to those that it needed you to overrule.** If you restored all the set-aside links that it doesn't list, no chain through them would rule out a link of its Basis. Each listed link is aside and, unless the note says that the search stopped, is in an impossible loop with a link of the Basis, whose other set-aside links are listed too. A note on a trail that isn't cleared lists none. It's only tested that restoring the unlisted links would leave the Basis wholly undisputed.
9. **A short note asserts what the full note does, and cites the same links, followed and not, in the same order.** It shortens just the mentions of a meaning that it has mentioned before, if no other in the note is spelled alike. Telling which terms are spelled alike is only tested, and so is writing each with or without its country.
10. **A change touches only what you chose.** Recording, changing or deleting a link leaves every meaning and every other link alone. Setting aside or restoring changes only the reasons of the chosen link or source. A link that's aside keeps its reason when you edit it or set its whole source aside. A valid change is accepted, and a refused one changes nothing.
11. **A change doesn't overwrite what another tab has changed meanwhile.** Editing, deleting, setting aside, restoring and replacing each go ahead just when what they affect is still as the page looked it up. Deleting a meaning that has links, and setting aside or restoring a whole source, also wait for your yes. It's only tested that the page reads other tabs' saves and looks things up before it asks, that it checks both ends of a link, and that declining leaves your web and your form alone. A tab whose save has failed is an exception, as the owner decided below.

**Everything else in this file is only tested.** That includes all that you see and copy, every word of a note, the forms, Undo, saving and backups. It includes that the page gives the reasoning your chosen terms and just the links in force, and that a search takes seconds and stops only at its limit. It's also only tested that the reasoning says all that can be said, by comparing it with separate models of Venn diagrams and of paths on generated webs.

One rule is checked each time that a web is opened. The web is refused if a link doesn't join two different recorded meanings, if a new record could take an id that's in use, or if a term, country, source or reason is blank. A backup is also refused if its next id is above 2^53.

## How it behaves in detail

### Trails and meanings

- You can pick terms on the map too, and pick an earlier stop to go back. A trail never visits a meaning twice, and each tab has its own.
- The trail marks the hop at which support ends. If other links say more than your trail does, they're shown beside it.
- The map shows up to 14 meanings, which are the trail's latest stops and those nearest to its end. A card shows up to 40 characters of its term, on two lines or in smaller letters where needed. A long country is cut, but never a sense's number.
- Meanings whose term and country read the same, down to capitals and apostrophes, are numbered as senses. A country that the page suggests counts as one in either language, so Spain is España.
- Enter in a filled picker's list only closes the list, unless you've typed or moved to a meaning in it.

### Notes

- A note is drafted in English or Spanish, and is Full or Short. Your choice is remembered, and isn't a step for Undo. "Copy note" copies the one that's showing.
- A full note quotes your definitions and remarks as you wrote them, with each remark beside its link.
- When a note says that the terms aren't equivalent, it also says which covers cases that the other doesn't, and whether they're known to share any.
- After the Basis, "Sources not followed" lists the links that you overruled, with your reasons, and the verdict counts them. The list isn't always the shortest that would do.
- A short note is one paragraph, with your sources and reasons but no definitions or remarks. A line break in your words becomes a space.
- A short note gives a term's country only at its first mention, unless two of its meanings are spelled alike, such as *robo* in Spain and in Mexico. Capitals and the shape of an apostrophe don't tell terms apart here, but an accent does. A term inside your source or reason isn't a mention.
- Each of your texts that has right-to-left writing gets an invisible left-to-right mark on each side, which is copied with it and keeps it in its place. That hasn't been tried in a word processor.

### Contradictions, and setting links aside

- A link that contradicts others is saved, since real sources do disagree. Every link in the loop is then disputed, and the page neither guesses which is wrong nor sets any aside itself.
- The Contradictions screen sets a link against the chain that rules it out, and you can edit either side there. It lists enough loops to show every disputed link, so another loop through the same links may show only once one is settled.
- That screen opens with up to five links that are in two or more of its contradictions. Those in the most come first, and ties are in the order recorded. With nothing disputed or unchecked, it's headed "Your sources agree", or "The links in force agree" while any link is aside.
- You can set a link aside, with a reason, from its form or from a contradiction. It keeps all that you recorded, but trails, routes, verdicts, contradictions, the map and a note's Basis treat it as deleted. The Links screen gives its reason and can show only such links, and the Meanings screen still counts it.
- In a link's form you can change its reason or restore it, or set aside or restore its whole source. None of those saves what you've typed in the form, which stays open if you've changed anything and otherwise closes.
- The question about a whole source counts the links that would change, and links that you record later are in force. Links have the same source only if its text is identical, so capitals and page numbers tell sources apart.

### Keeping your work

- Your web is kept only in this browser. File downloads a backup, or opens one in place of your web without merging them. The page asks before it replaces any work of yours.
- Undo reaches back 100 changes, and lasts until you reload or another tab makes a change.
- Escape asks before it closes a form that you've changed, though Cancel doesn't. A form counts as changed while any field differs from how it opened, even by a search for a meaning that you haven't picked. If a form is refused for another tab's change, what you typed stays in it, and isn't merged.
- If the browser can't save a change, the page says so in place of announcing it. A warning stays at the top of the window, and of any form, until a save works.
- Each saved web that can't be read has a warning, which offers a download of exactly the saved text until you dismiss it. That includes one that an earlier version of the page kept. If the browser has no room to keep the text, your changes aren't saved until you dismiss it, and the page says that it couldn't save.
- Dismissing that warning doesn't ask. If there's room, the last text that you dismissed stays under the storage key `dismissed-web`, which the page doesn't offer.

### The search's limits

The page waits for the search for contradictions at every load and every change to a link. Searches are counted in *steps*, so a web gets the same answers on every device. Looking along one link is a step, and coming to a meaning is five.

- A quick search of every link may take 50 million steps. That's enough for about 60 meanings with every pair linked at random, or a hierarchy of 5,000.
- A full search of the links that are still in doubt may take 30 million more. Only tangled contradictions need it.
- Each hop's search for links not followed may take 30 million.

In Chromium, each reaches its limit in 3 to 5 seconds, and later on a slow device or where chains run to hundreds of links. A hierarchy of 1,000 meanings with as many contradictions loads in about 3 seconds. Among 3,000 meanings, a hop takes about a tenth of a second, or up to 0.8 seconds with 500 wrong links aside.

If the search for contradictions stops, every screen says so. The links that it hadn't checked are marked "unchecked", and other routes keep off them. If the search for links not followed stops, the note lists every link that's aside, and both it and the verdict say why.

## The owner's decisions

- **Two tabs' webs aren't merged after a failed save.** If one tab couldn't save and another has saved since, the first warns that its next change will replace the other's work. Until then it goes by its own web, even when it deletes a meaning.
- **The search for contradictions doesn't run in the background.** On a web that can't be searched in seconds, it may stop and say so.

## For programmers

The page is written in Stet, whose pages are experimental. `stet release` writes the site to site/dist. A change has to pass `stet prove --thorough`, and then `stet test --thorough --scripts`.

The code is in site/src, with its views in views/ and its longer proofs in proofs/. Each rule's claims are in the files for its job.

| Job | Files | Rules |
|-|-|-|
| The web and its changes | web, editing, notebook, app | 2, 8, 10, 11 |
| What a chain shows | relation, chain, coverage, support, routes, finding | 1, 3, 4, 5 |
| Finding contradictions | contradictions, rebuttal, survey, inquiry, budget | 6 |
| What a note asserts and cites | note, overruled, variations | 7, 8 |
| Writing a note | full_note, short_note, mentions, note_wording, note_phrases, quotes | 7, 9 |
| Saving | saving, stored_web, unread, overtaking, backup | |

Tests build their webs with helpers.tests and their notes with note_helpers.tests, and drive the page with page_helpers.tests. A spec function or a `_model.tests` file may look like a copy of the code that it checks. Keep the two apart, or one slip would change both.

The page uses Stet's look, data_table, zoomable, undo, uploads, icons, dialog, toasts, tabs, menus, tooltips and combobox. It leaves out tree_view, since a web has loops; panes, since the two columns scroll as one page and interleave on a phone; and shortcuts, since it has no keys of its own.
