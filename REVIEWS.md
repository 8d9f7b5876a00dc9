# Reviews

## 2027-01-08, of 18f039d

### Bug: one wrong link in a web of 17 meanings freezes the page for minutes, and again at every load

**Input.** Start an empty web. Record *hurto* in Spain, Argentina, Chile, Colombia, Peru, Uruguay, Bolivia, Ecuador, Paraguay, Venezuela and Panama, and six more meanings, P, A, B, C, D and E. Link each *hurto* as equal to each later one, as a comparative dictionary would. Then record:

1. P is narrower than *hurto* (Argentina).
2. P is narrower than A.
3. *hurto* (Spain) is narrower than A.
4. A is narrower than B.
5. C is narrower than D.
6. *hurto* (Spain) overlaps D.
7. E is equal to C.
8. E is distinct from B.

So far the links agree, and the web opens at once. (I opened it as a backup.) Now use "New link" to save one wrong link: **B is narrower than C.**

**The right answer** is two contradictions, within a second or so: the new link against 7 and 8, and against 3 to 6. Exposing those is what the page is for. The owner accepted a wait that grows with a web's size, and README.md gives 6 seconds for 1,000 meanings with 350 contradictions. This web has 64 links, and without link 8 it opens in under a second.

**What it did,** in Chromium, with the first so many of those countries:

| Countries | Meanings | Links | Save | Reload |
|-|-|-|-|-|
| 8 | 14 | 37 | 2 s | 2 s |
| 9 | 15 | 45 | 7 s | 7 s |
| 10 | 16 | 54 | 52 s | 44 s |
| 11 | 17 | 64 | still frozen after 400 s | |

The link is saved, so closing the page doesn't help. With 11 countries I killed the browser and opened the page again, and it was still frozen when I gave up after a minute. Meanwhile she can't reach Undo, the link or "Download a backup".

**Setting the wrong link aside doesn't end it.** With that link aside the web opens at once, but comparing *hurto* (Chile) with *hurto* (Colombia) took 2 s with 10 countries, 14 s with 11, and 107 s with 12 (adding Honduras). The note is then right: they're equivalent, by one link.

The shape is rare. It turned up once in some 40,000 generated webs that had 11 to 13 equal terms, and I cut it down from there.

### For the owner to decide

I saw each of these, and don't count them as bugs.

- **A short note can still seem to compare a term with itself.** With *droit d'auteur* (France) typed and *droit d’auteur* (Belgium) pasted, its Basis reads: “droit d'auteur” is broader than “droit d’auteur”. Likewise: “Notario” is narrower than “notario”. Should apostrophes and capitals count as spelled alike?
- **A short note departs from the ticket for exact namesakes,** such as *robo* in Spain and in Mexico, which keep their countries at every mention. README.md says so, and it seems right to me.
- **Undo reaches back only 100 changes.** Deleting a meaning says "Undo can bring them back, but not after a reload", yet after 100 more changes it couldn't. README.md didn't give the limit, and now does.
- **"Dismiss this warning" can erase her only copy with one click.** It's beside "Download the saved text" and doesn't ask. With the browser's storage full, no copy of the unreadable web was left.
- **After a failed save, a form does overwrite another tab's edit,** with a warning on the page beforehand. That's the owner's decision, but rule 11 in README.md said "never", and now gives the exception.
- **The verdict says less than the note.** From *burglary* to *theft* on the sample, it says that the chain "can’t say how they differ". The note says that *theft* covers cases that *burglary* doesn't.

### What else I tried, and found right

- Over 15,000 generated webs of up to 500 meanings, through the reasoning's own files, against a separate model. No consistent web had a dispute, the undisputed links could always all be true, and each undisputed finding ruled out just what its links do. Webs of 500 meanings and 5,000 links took about 3 s, built natively.
- In Chromium, 110 pairs of full and short notes in English, 40 of them with sources not followed, and with namesakes, quotation marks, brackets and HTML in the terms. Each short note was the full one cut down, and each opening that asserted anything followed from its Basis.
- Backups that were cut short, empty or began with a byte order mark, or had a repeated id, a link to itself or to nothing, or a blank term. Only a hand-edited `next_id` of 2^63 − 1 got through to an error, at the next new meaning.
- Double clicks on Save and Delete, repeated Escape over nested forms, replacing the web while another tab saved and then undoing that, choosing Short in another tab, full storage, a killed browser, and 360 pixels.

### What's called proved

Rule 16 said too much. In a scratch copy I made a short note give the brackets just where it should drop them, and short_note.stet still proved, since its claims call the function that writes a term. Rule 14's first guarantee is only for undisputed trails. Rules 11, 12 and 15 rely on the page first reading what other tabs have saved, which is only tested. README.md now says these things.

## 2027-01-08, of 4c3c170

A second look, at what the review above left: warnings as she'd see them, Spanish notes, other scripts, the map, the tables and the keyboard. All of it was in Chromium, on the released site. The code hasn't changed since that review, so its freeze is still open.

### Bug 1: a link that couldn't be saved is announced as "Saved the link.", with the warning out of sight

**Input.** Fill the site's storage, or set Chromium to block site data. In a window of 1366 by 768, on the sample's opening trail, scroll down 400 pixels, since "Link this term" is below the fold. Use it to record that *theft* is broader than *abus de confiance*, by "My dictionary". Save, and reload.

**The right answer** is to tell her, where she's looking, that the link wasn't saved, and not to tell her that it was. The browser has the only copy of her web, and she'll download a backup only if she knows.

**What it did.** It drew the link on the map and showed its usual message of success, "Saved the link." Nothing in the window said otherwise. "This browser couldn’t save your latest changes" was at the top of the page, 286 pixels above the window. The reload asked nothing, and the link was gone, along with the warning. A phone's 360 by 640 did the same.

**It can cost another tab's saved work too.** In place of reloading, free the storage, and record *usufructo* in a second tab. Go back to the first, which is still scrolled down, and save another link. It said "Saved the link." again, and *usufructo* was erased, with Undo disabled in the second tab. The owner accepted that overwriting because the tab "warns you first", as README.md says. Here the warning was never in the window, and that save removed it.

### Bug 2: with Arabic terms and an Arabic source, a short note shows its links with the wrong terms

**Input.** Morocco is one of the countries that the page suggests. Record *hurto* in Spain, and these two meanings in Morocco:

- S (theft): سرقة
- N (fraud): نصب

Record that *hurto* is narrower than S, and that N is distinct from *hurto*. Give both links this source: القاموس القانوني

Choose S as the first term and N as the last, then Español and Short, in a window 1280 pixels wide.

**The right answer** is the Basis that the full note shows, since a short note "cites the same links". From left to right, with S and N standing for the Arabic words:

    «hurto» (España) es más restringido que «S» [source]; «N» es distinto de «hurto» [source].

**What it did.** On screen the two terms change places:

    «hurto» (España) es más restringido que «N» ;[source] «S» es distinto de «hurto» [source].

So it reads as saying that *hurto* is a kind of fraud, and has nothing in common with theft. All that looks amiss is the semicolon. They were swapped in Spanish at widths of 768, 1024, 1280 and 1400, and in English at 768, 1024 and 1280. At the other widths that I tried, a line happened to break between them. The full note reads correctly. The note's characters are in the right order, so a test that compares text passes. I didn't try pasting it into a word processor.

### Bug 3, a small one: two senses get identical cards on the map

**Input.** Record *charge* twice in "Inglaterra y Gales", as an accusation and as a security, and link both to a third meaning.

**The right answer** is cards that say "sense 1" and "sense 2". README.md says that such meanings are numbered, and this is the page's own Spanish name for that country.

**What it did.** Both cards read "charge" over "Inglaterra y Gales, sense…", so she can't see which one she's picking.

### For the owner to decide

I saw each of these, and don't count them as bugs.

- **"Set its whole source aside" can miss most of a dictionary.** The form suggests "a dictionary and page" as a source, but page numbers tell sources apart, as README.md says. Setting aside "Alcaraz, p. 12" left "Alcaraz, p. 40" in force, and also an "Alcaraz, p. 12" that had a no-break space. The question does give the count.
- **The Meanings screen doesn't number senses.** It lists their definitions, while the pickers give only "sense 1" and "sense 2", so it's hard to match them up.
- **Clicking a filled picker and pressing Enter replaces its meaning** with the first in the alphabet, which the list has highlighted. In a link's form, *apropiación indebida* became *abus de confiance*, and a second Enter saved that.
- **"Use a meaning that isn’t recorded yet" chooses the end for her.** After she typed *larceny* under "Compared with" in an empty form, the new meaning went under "This meaning". With both ends filled, it replaces the second. The form does spell the link out before she saves it.
- **A remark's own numbered lines look like links in a copied full note.** With a remark that lists "1." and "2." on lines of their own, the copied Basis is numbered 1, 1, 2, 2. On screen the remark runs on in one line.
- **A Spanish note writes "y" where Spanish takes "e",** as in: «libel» (Irlanda) y «injuria» (España).
- **A short note on a disputed trail needn't fit a footnote.** With one term linked among 8 countries, and one of those links wrong, it cited all 28 links in 242 words.
- **A dismissed web that couldn't be read goes on using storage,** and the page has no way to free it. One of 1.9 million characters kept that much of the browser's 5.2 million.

### What else I tried, and found right

- 180 hops on 70 generated webs, against a separate model: each "Trail would be" tag, the verdict's five relations, and the full and short Spanish notes as copied. Of those, 18 were disputed and 18 had sources not followed.
- Some 5,000 random clicks, double clicks and keys across two tabs, with no error or stuck page.
- Comparative dictionaries of up to 12 countries and 2,200 links, with up to three wrong ones and 643 contradictions. Each opened in about 3 s or less.
- Control characters, invisible ones and half a surrogate pair through a save and a reload; accents typed by composition; and filters on sources with commas and other punctuation.
- A tab that was frozen, or brought back with Back, after another had saved; a browser killed just after an Undo and a save; Escape over the Delete question; and dragging a zoomed map by a card.
