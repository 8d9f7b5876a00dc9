import test_tabs { css, open_tab, wait }
import ../page_helpers {
  ask_to_set_source_aside, downloaded, edit_link, give_reason, link, open_backup, open_screen, pick,
  reasons, set_aside, stops, stored_text, text_of,
}

with test_tabs

const glossary_link = "notario (Spain) is equal to notary public (United States)"
const confusion = "It confuses two professions"

test "setting a link aside from a contradiction settles it, and keeps the link" {
  tab = open_tab("/")
  open_screen(tab, "Contradictions")
  expect tab.count(css(".dispute button", text: "Set aside")) == 3
  tab.click("Set aside: {glossary_link}")
  expect tab.is_visible("{glossary_link} [Sample agency glossary].")
  give_reason(tab, " {confusion} ")
  expect tab.count(css(".dispute")) == 0 and tab.count(css("dialog[open]")) == 0
  expect tab.is_visible("That leaves out what you’ve set aside, which the Links screen lists.")
  expect reasons(tab) == ["set aside {confusion}"] and tab.count(css("tbody button")) == 15
}

test "a blank reason is refused" {
  tab = open_tab("/")
  set_aside(tab, glossary_link, each("", "   ", "\u{a0}\u{200b}"))
  expect tab.is_visible("Give a reason. It can’t be blank.") and tab.is_disabled("Undo")
}

test "setting aside, changing the reason and restoring are each one step for Undo" {
  tab = open_tab("/")
  before = downloaded(tab)
  set_aside(tab, glossary_link, "Checking")
  edit_link(tab, glossary_link)
  tab.click("Change the reason")
  expect tab.value("Reason") == "Checking"
  give_reason(tab, confusion)
  edit_link(tab, glossary_link)
  expect text_of(tab, ".standing p") == "set aside {confusion}"
  tab.click("Restore this link")
  expect tab.is_visible("Restored the link, but it conflicts with others. See Contradictions.")
  expect downloaded(tab) == before

  tab.click("Undo")
  expect reasons(tab) == ["set aside {confusion}"]
  tab.click("Undo")
  expect reasons(tab) == ["set aside Checking"]
  tab.click("Undo")
  expect reasons(tab) == [] and tab.is_disabled("Undo")
}

test "setting a link aside, changing its reason and deleting it are each announced" {
  tab = open_tab("/")
  set_aside(tab, glossary_link, "Checking")
  expect text_of(tab, ".toast") == "Set the link aside. ×"
  wait(1m)
  edit_link(tab, glossary_link)
  tab.click("Change the reason")
  give_reason(tab, confusion)
  expect text_of(tab, ".toast") == "Saved the reason. ×"
  wait(1m)
  edit_link(tab, glossary_link)
  tab.click("Delete")
  expect text_of(tab, ".toast") == "Deleted the link. You can undo this. ×"
}

test "the trail ends before a link that's set aside, though nothing disputed it" {
  tab = open_tab("/")
  tab.click("Edit: robo (Mexico) is equal to vol (France)")
  tab.click("Set this link aside")
  give_reason(tab, "Too loose")
  expect stops(tab) == ["hurto (Spain)", "robo (Mexico)"]
  expect text_of(tab, ".choice .term") == "robo (Spain)"
  expect tab.count(css(".web .equal")) == 2 and tab.count(css(".web .line")) == 11

  pick(tab, "Last term", "theft")
  (hurto, theft) = ("“hurto” (Spain)", "“theft” (England and Wales)")
  expect text_of(tab, ".opening")
    == "Translator’s note: {hurto} and {theft} are not equivalent: {theft} covers cases that "
      + "{hurto} does not. The sources cited do not establish that they share any case."
  expect tab.count(css("blockquote li")) == 4
}

test "a link stays aside through a reload, a backup and an edit" {
  tab = open_tab("/")
  set_aside(tab, glossary_link, confusion)
  tab.reload()
  expect reasons(tab) == ["set aside {confusion}"]

  saved = downloaded(tab)
  tab.click("Start my own web")
  tab.click("Replace")
  open_backup(tab, saved.replace(confusion, " "))
  expect tab.has_text(css(".toast"), "Nothing was changed.") and tab.is_visible("Your web is empty")
  open_backup(tab, saved)
  expect reasons(tab) == ["set aside {confusion}"]

  edit_link(tab, glossary_link)
  tab.type("Where they differ (optional, quoted in notes)", "A false friend.")
  tab.click("Save")
  expect tab.has_text(css("tbody tr", showing: confusion), "A false friend.")
}

test "setting aside or restoring neither saves nor loses what she has typed in the link's form" {
  tab = open_tab("/")
  edit_link(tab, glossary_link)
  tab.type("Who says so", "My reading")
  tab.click("Set this link aside")
  give_reason(tab, confusion)
  expect text_of(tab, ".standing p") == "set aside {confusion}"
  is_restored = each(true, false)
  if is_restored { tab.click("Restore this link") }
  expect tab.value("Who says so") == "My reading"
  expect stored_text(tab)?.contains("My reading") == false

  tab.click("Save")
  expect tab.has_text(
    css("tbody tr", showing: "My reading"),
    if is_restored { "in force" } else { confusion },
  )
}

test "Escape asks before it discards a reason" {
  tab = open_tab("/")
  edit_link(tab, glossary_link)
  tab.click("Set this link aside")
  tab.type("Reason", confusion)
  tab.press("escape")
  tab.click("Keep editing")
  expect tab.value("Reason") == confusion
  tab.press("escape")
  tab.click("Discard")
  expect tab.count(css("dialog[open]")) == 1 and tab.is_disabled("Undo")
}

test "a form that was open while another tab set its link aside changes nothing" {
  (tab, other) = (open_tab("/"), open_tab("/"))
  edit_link(tab, glossary_link)
  set_aside(other, glossary_link, confusion)
  button = each("Save", "Delete", "Set this link aside")
  tab.click(button)
  if button == "Set this link aside" { give_reason(tab, "Checking") }
  expect tab.has_text(css("dialog .alert"), "has been changed in another tab")
  expect reasons(other) == ["set aside {confusion}"]
}

test "a link isn't restored, or given another reason, once another tab has edited it" {
  (tab, other) = (open_tab("/"), open_tab("/"))
  set_aside(tab, glossary_link, confusion)
  edit_link(tab, glossary_link)
  edit_link(other, glossary_link)
  other.click("overlapping")
  other.click("Save")
  button = each("Restore this link", "Change the reason")
  tab.click(button)
  if button == "Change the reason" { give_reason(tab, "Checking") }
  expect tab.has_text(css("dialog .alert"), "has been changed in another tab")
  expect reasons(other) == ["set aside {confusion}"]
}

test "a reason that she's typing outlasts the deletion of the link's meaning in another tab" {
  (tab, other) = (open_tab("/"), open_tab("/"))
  open_screen(tab, "Contradictions")
  tab.click("Set aside: {glossary_link}")
  open_screen(other, "Meanings")
  other.click("Edit notario (Spain)")
  other.click("Delete")
  other.click("Delete them")
  give_reason(tab, confusion)
  expect tab.is_visible("That link has been deleted in another tab.")
  expect tab.value("Reason") == confusion
}

const theft_link = "theft (England and Wales) is broader than vol (France)"

test "a whole source is set aside and restored in one step each, and earlier reasons stay" {
  tab = open_tab("/")
  before = downloaded(tab)
  set_aside(tab, theft_link, "Checking")
  open_screen(tab, "Meanings")
  tab.click("Edit theft (England and Wales)")
  tab.click("Delete")
  expect tab.is_visible("Delete theft (England and Wales) and its 3 links?")
  tab.click("Keep them")
  tab.click("Cancel")

  ask_to_set_source_aside(tab, theft_link, "Old edition")
  expect tab.is_visible("Set aside 7 links by “Sample handbook”?")
  expect tab.has_text(css("body"), "Any that are already aside keep their own reasons")
  tab.click("Set them aside")
  expect tab.is_visible("Set 7 links aside.")
  expect reasons(tab).sorted()
    == ["set aside Checking"] + List<Text>.filled(7, "set aside Old edition")
  expect tab.has_text(css("tbody tr", showing: "lawfully"), "Checking")

  edit_link(tab, theft_link)
  expect not tab.is_visible("Set its whole source aside")
  tab.click("Restore its whole source")
  expect tab.is_visible("Restore 8 links by “Sample handbook”?")
  expect tab.is_visible("Your reasons for setting them aside won’t be kept.")
  tab.click("Restore them")
  expect tab.is_visible("Restored 8 links.")
  expect tab.count(css("dialog[open]")) == 0 and downloaded(tab) == before

  tab.click("Undo")
  expect reasons(tab).size == 8
  tab.click("Undo")
  expect reasons(tab) == ["set aside Checking"]
}

test "declining the question about a source changes nothing, and keeps her reason" {
  tab = open_tab("/")
  ask_to_set_source_aside(tab, theft_link, "Old edition")
  tab.click("Leave them in force")
  expect tab.value("Reason") == "Old edition" and tab.is_disabled("Undo")

  tab.click("Set aside")
  tab.click("Set them aside")
  edit_link(tab, theft_link)
  tab.click("Restore its whole source")
  tab.click("Leave them aside")
  tab.click("Cancel")
  expect reasons(tab).size == 8
}

test "nothing changes if another tab changes the source's links while she's asked" {
  set_time_limit(2m)
  (tab, other) = (open_tab("/"), open_tab("/"))
  is_restoring = each(false, true)
  if is_restoring {
    set_aside(tab, theft_link, "Checking")
    edit_link(tab, theft_link)
    tab.click("Restore its whole source")
  } else {
    ask_to_set_source_aside(tab, theft_link, "Old edition")
  }

  hurto_link = "hurto (Spain) is distinct from robo (Spain)"
  match each("record", "edit", "delete", "set aside") {
    "record" => link(other, "robo argentina", "equal", "robo spain", source: "Sample handbook")
    "set aside" => set_aside(other, hurto_link, "Doubtful")
    change => {
      edit_link(other, hurto_link)
      other.type("Where they differ (optional, quoted in notes)", "Force.")
      other.click(if change == "edit" { "Save" } else { "Delete" })
    }
  }

  theirs = stored_text(other)
  tab.click(if is_restoring { "Restore them" } else { "Set them aside" })
  expect tab.is_visible(
    "That source’s links have been changed in another tab, so nothing was changed here."
  )
  expect stored_text(other) == theirs
}

test "a source is set aside though another tab records a link by one that reads almost the same" {
  (tab, other) = (open_tab("/"), open_tab("/"))
  ask_to_set_source_aside(tab, theft_link, "Old edition")
  source = each("sample handbook", "Sample handbook, p. 4")
  link(other, "robo argentina", "equal", "robo spain", source: source)
  tab.click("Set them aside")
  expect reasons(other).size == 8 and other.count(css("tbody button")) == 16
}
