import json
import test_tabs { BrowserTab, css, open_tab }
import ../helpers { web_of }
import ../page_helpers {
  compare, downloaded, link, open_web, pick, save_meaning, stops, store_text, store_web,
  stored_text, text_of,
}
import ../web { Web }

with test_tabs

test "a new meaning is kept, and stays apart from those that are spelled like it" {
  tab = open_tab("/")
  tab.click("New meaning")
  tab.type("Term", "Hurto")
  expect tab.has_text(css(".same-spelling"), "Spelled like hurto (Spain).")
  save_meaning(tab, " hurto ", "Chile")
  tab.reload()
  expect tab.is_visible("The trail starts at hurto (Chile)")
  expect tab.is_visible("No recorded link leads on from here.")
  compare(tab, "hurto chile", "hurto spain")
  expect tab.count(css(".verdict")) == 0
}

test "a form that's half filled saves nothing, and starts afresh after Cancel" {
  tab = open_tab("/")
  tab.click("New meaning")
  save_meaning(tab, "dolo", "\u{a0} ")
  expect tab.is_visible("A meaning needs a term, a country and a source.")
  expect tab.value("Term") == "dolo"
  tab.click("Cancel")
  expect tab.is_disabled("Undo")
  tab.click("New meaning")
  expect tab.value("Term") == ""
}

test "an edit shows at once, and leaves the trail where it was" {
  tab = open_tab("/")
  tab.click("Edit")
  expect tab.value("Source") == "Theft Act 1968, s. 1"
  tab.type("Term", "stealing")
  tab.click("Save")
  expect text_of(tab, ".conclusion")
    == "hurto (Spain) is narrower than stealing (England and Wales)"
}

test "deleting a meaning cuts the trail, and Undo brings back both it and its links" {
  tab = open_tab("/")
  tab.click("Edit")
  tab.click("Delete")
  tab.click("Delete them")
  expect tab.is_visible("Deleted theft (England and Wales) and 3 links. You can undo this.")
  expect stops(tab).size == 3
  tab.click("Undo")
  expect stops(tab).size == 4 and tab.count(css(".choice")) == 2
  tab.click("Redo")
  expect stops(tab).size == 3
}

test "one tab can't revive or undo what another has deleted" {
  (tab, other) = (open_tab("/"), open_tab("/"))
  tab.click("Edit")
  other.click("Edit")
  save_meaning(tab, "stealing", "Ireland")
  tab.click("Edit")
  other.click("Cancel")
  other.click("Edit")
  other.click("Delete")
  other.click("Delete them")

  tab.click("Save")
  expect tab.is_visible("That meaning has been deleted in another tab.")
  tab.click("Cancel")
  expect tab.is_disabled("Undo")
}

test "two tabs that record at the same time keep both meanings" {
  (tab, other) = (open_tab("/"), open_tab("/"))
  tab.click("New meaning")
  other.click("New meaning")
  save_meaning(tab, "dolo", "Spain")
  save_meaning(other, "dol", "France")
  expect tab.value("First term") == "dolo (Spain)" and other.value("First term") == "dol (France)"
}

test "a form that was left open doesn't erase what another tab has written since" {
  (tab, other) = (open_tab("/"), open_tab("/"))
  tab.click("Edit")
  other.click("Edit")
  other.type("What it covers (optional)", "an hour’s work")
  other.click("Save")

  tab.type("Source", "Theft Act 1968, s. 1(1)")
  tab.click("Save")
  expect other.has_text(css(".here"), "an hour’s work")
  expect tab.has_text(css("dialog .alert"), "has been changed in another tab")
  expect tab.value("Source") == "Theft Act 1968, s. 1(1)"
}

test "a form that was left open doesn't touch another meaning that has taken its id" {
  set_time_limit(2m)
  (tab, other) = (open_tab("/"), open_tab("/"))
  other.click("New meaning")
  save_meaning(other, "dolo", "Spain")
  pick(tab, "First term", "dolo")
  tab.click("Edit")
  other.click("Undo")
  other.click("New meaning")
  save_meaning(other, "fianza", "Spain")

  tab.click(each("Save", "Delete"))
  expect other.value("First term") == "fianza (Spain)"
  expect tab.has_text(css("dialog .alert"), "has been changed in another tab")
}

// How many meanings and links a backup has.
fn sizes(tab: BrowserTab) -> (Int, Int) {
  web = json.try_decode<Web>(downloaded(tab)) else panic("the backup can't be read")
  (web.meanings.size, web.links.size)
}

test "a meaning that has links goes only if she agrees, and declining leaves her form as it was" {
  tab = open_tab("/")
  tab.click("Edit")
  tab.type("Term", "stealing")
  tab.click("Delete")
  expect tab.is_visible("Delete theft (England and Wales) and its 3 links?")
  if each(true, false) { tab.click("Keep them") } else { tab.press("escape") }
  expect tab.count(css("dialog[open]")) == 1 and tab.value("Term") == "stealing"
  tab.click("Cancel")
  expect sizes(tab) == (15, 15) and tab.is_disabled("Undo")

  tab.click("Edit")
  tab.click("Delete")
  tab.click("Delete them")
  expect sizes(tab) == (14, 12)
  tab.click("Undo")
  expect sizes(tab) == (15, 15)
}

test "a meaning with no links goes at once" {
  tab = open_tab("/")
  pick(tab, "First term", "robo argentina")
  tab.click("Edit")
  tab.click("Delete")
  expect sizes(tab) == (14, 15)
}

test "nothing is deleted if another tab changes the meaning or its links while she's asked" {
  set_time_limit(2m)
  (tab, other) = (open_tab("/"), open_tab("/"))
  tab.click("Edit")
  tab.click("Delete")
  change = each("add a link", "edit a link", "delete a link", "edit the meaning")
  if change == "add a link" {
    link(other, "theft", "overlapping", "burglary")
  } else if change == "edit the meaning" {
    other.click("Edit")
    save_meaning(other, "stealing", "Ireland")
  } else {
    other.click("Edit: vol (France) is narrower than theft (England and Wales)")
    other.type("Who says so", "My reading")
    other.click(if change == "edit a link" { "Save" } else { "Delete" })
  }

  saved = stored_text(other)
  tab.click("Delete them")
  expect stored_text(tab) == saved
  expect tab.has_text(css("dialog .alert"), "Nothing was deleted")
  expect tab.has_text(css("dialog .alert"), "been changed in another tab")
}

test "another tab's change to other meanings doesn't stop a deletion, and is kept" {
  set_time_limit(2m)
  (tab, other) = (open_tab("/"), open_tab("/"))
  tab.click("Edit")
  tab.click("Delete")
  link(other, "robo argentina", "narrower", "robo spain")
  tab.click("Delete them")
  expect sizes(tab) == (14, 13)
}

test "a tab that has missed a save asks about the links that are saved" {
  tab = open_web(web_of(3, []))
  tab.click("Edit")
  store_web(tab, web_of(3, [(0, :equal, 1)]), is_heard: false)
  tab.click("Delete")
  expect tab.is_visible("Delete t0 (Quebec) and its 1 link?")

  theirs = json.encode(web_of(3, [(0, :equal, 2)]))
  store_text(tab, theirs, is_heard: false)
  tab.click("Delete them")
  expect stored_text(tab) == theirs
}
