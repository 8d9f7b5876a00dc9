# Reviews

## 2027-01-08, of 18f039d

### Bug: one wrong link in a web of 17 meanings freezes the page for minutes, and again at every load

**Input.** Start an empty web. Record *hurto* in Spain, Argentina, Chile, Colombia, Peru, Uruguay, Bolivia, Ecuador, Paraguay, Venezuela and Panama, and six more meanings, P, A, B, C, D and E. Link each *hurto* as equal to each later one, as a comparative dictionary would. Then record:

1. P is narrower than *hurto* (Argentina).
2. P is narrower than A.
3. *hurto* (Spain) is narrower than A.
4. A is narrower than B.
5. C is narrower than D.
6. *hurto* (Spain) overlaps D.
7. E is equal to C.
8. E is distinct from B.

So far the links agree, and the web opens at once. (I opened it as a backup.) Now use "New link" to save one wrong link: **B is narrower than C.**

**The right answer** is two contradictions, within a second or so: the new link against 7 and 8, and against 3 to 6. Exposing those is what the page is for. The owner accepted a wait that grows with a web's size, and README.md gives 6 seconds for 1,000 meanings with 350 contradictions. This web has 64 links, and without link 8 it opens in under a second.

**What it did,** in Chromium, with the first so many of those countries:

| Countries | Meanings | Links | Save | Reload |
|-|-|-|-|-|
| 8 | 14 | 37 | 2 s | 2 s |
| 9 | 15 | 45 | 7 s | 7 s |
| 10 | 16 | 54 | 52 s | 44 s |
| 11 | 17 | 64 | still frozen after 400 s | |

The link is saved, so closing the page doesn't help. With 11 countries I killed the browser and opened the page again, and it was still frozen when I gave up after a minute. Meanwhile she can't reach Undo, the link or "Download a backup".

**Setting the wrong link aside doesn't end it.** With that link aside the web opens at once, but comparing *hurto* (Chile) with *hurto* (Colombia) took 2 s with 10 countries, 14 s with 11, and 107 s with 12 (adding Honduras). The note is then right: they're equivalent, by one link.

The shape is rare. It turned up once in some 40,000 generated webs that had 11 to 13 equal terms, and I cut it down from there.

### For the owner to decide

I saw each of these, and don't count them as bugs.

- **A short note can still seem to compare a term with itself.** With *droit d'auteur* (France) typed and *droit d’auteur* (Belgium) pasted, its Basis reads: “droit d'auteur” is broader than “droit d’auteur”. Likewise: “Notario” is narrower than “notario”. Should apostrophes and capitals count as spelled alike?
- **A short note departs from the ticket for exact namesakes,** such as *robo* in Spain and in Mexico, which keep their countries at every mention. README.md says so, and it seems right to me.
- **Undo reaches back only 100 changes.** Deleting a meaning says "Undo can bring them back, but not after a reload", yet after 100 more changes it couldn't. README.md didn't give the limit, and now does.
- **"Dismiss this warning" can erase her only copy with one click.** It's beside "Download the saved text" and doesn't ask. With the browser's storage full, no copy of the unreadable web was left.
- **After a failed save, a form does overwrite another tab's edit,** with a warning on the page beforehand. That's the owner's decision, but rule 11 in README.md said "never", and now gives the exception.
- **The verdict says less than the note.** From *burglary* to *theft* on the sample, it says that the chain "can’t say how they differ". The note says that *theft* covers cases that *burglary* doesn't.

### What else I tried, and found right

- Over 15,000 generated webs of up to 500 meanings, through the reasoning's own files, against a separate model. No consistent web had a dispute, the undisputed links could always all be true, and each undisputed finding ruled out just what its links do. Webs of 500 meanings and 5,000 links took about 3 s, built natively.
- In Chromium, 110 pairs of full and short notes in English, 40 of them with sources not followed, and with namesakes, quotation marks, brackets and HTML in the terms. Each short note was the full one cut down, and each opening that asserted anything followed from its Basis.
- Backups that were cut short, empty or began with a byte order mark, or had a repeated id, a link to itself or to nothing, or a blank term. Only a hand-edited `next_id` of 2^63 − 1 got through to an error, at the next new meaning.
- Double clicks on Save and Delete, repeated Escape over nested forms, replacing the web while another tab saved and then undoing that, choosing Short in another tab, full storage, a killed browser, and 360 pixels.

### What's called proved

Rule 16 said too much. In a scratch copy I made a short note give the brackets just where it should drop them, and short_note.stet still proved, since its claims call the function that writes a term. Rule 14's first guarantee is only for undisputed trails. Rules 11, 12 and 15 rely on the page first reading what other tabs have saved, which is only tested. README.md now says these things.
