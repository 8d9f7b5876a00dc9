import test_tabs { BrowserTab, css, open_tab }
import ../page_helpers { pick }

with test_tabs

const question = "Discard your changes?"
const hurto_link = "Edit: hurto (Spain) is narrower than robo (Mexico)"

fn open_dialogs(tab: BrowserTab) -> Int { tab.count(css("dialog[open]")) }

test "Escape asks before it discards a new meaning, and the next form starts afresh" {
  tab = open_tab("/")
  tab.click("New meaning")
  tab.type("Term", "albacea")
  tab.type("What it covers (optional)", "Carries out a will.")
  tab.press("escape")
  expect tab.is_visible(question)
  tab.click("Keep editing")
  expect tab.value("Term") == "albacea"
  expect tab.value("What it covers (optional)") == "Carries out a will."

  tab.press("escape")
  tab.click("Discard")
  expect open_dialogs(tab) == 0 and tab.is_disabled("Undo")
  tab.click("New meaning")
  tab.press("escape")
  expect open_dialogs(tab) == 0
}

test "however often she presses Escape, she loses nothing" {
  tab = open_tab("/")
  if each(true, false) {
    tab.click("New link")
    tab.click("Use a meaning that isn’t recorded yet")
  } else {
    tab.click("New meaning")
  }

  forms = open_dialogs(tab)
  field = "What it covers (optional)"
  tab.type(field, "Carries out a will.")
  for _ in 0..5 {
    tab.press("escape")
    expect tab.is_visible(question)
    tab.press("escape")
    expect open_dialogs(tab) == forms and not tab.is_visible(question)
    expect tab.value(field) == "Carries out a will." and tab.is_focused(field)
  }
}

test "a form that's as it opened closes at once, though it opened with something in it" {
  tab = open_tab("/")
  tab.click(each("New link", "Link this term", "Edit", hurto_link))
  expect open_dialogs(tab) == 1
  tab.press("escape")
  expect open_dialogs(tab) == 0
}

test "a change to any one field is asked about, and is still there when she declines" {
  set_time_limit(2m)
  (form, field) = each(
    ("Edit", "Term"),
    ("Edit", "Country"),
    ("Edit", "Source"),
    ("Edit", "What it covers (optional)"),
    (hurto_link, "This meaning"),
    (hurto_link, "Compared with"),
    (hurto_link, "Who says so"),
    (hurto_link, "Where they differ (optional, quoted in notes)"),
    ("New link", "This meaning"),
    ("New link", "Compared with"),
  )
  tab = open_tab("/")
  tab.click(form)
  tab.type(field, "larceny")
  if tab.is_visible("No recorded meaning matches.") { tab.press("escape") }
  tab.press("escape")
  expect tab.is_visible(question)
  if each(true, false) { tab.click("Keep editing") } else { tab.press("escape") }
  expect tab.value(field) == "larceny" and tab.is_disabled("Undo")

  tab.click("Cancel")
  expect open_dialogs(tab) == 0
}

test "a link's relation counts as a change, until she puts it back" {
  tab = open_tab("/")
  tab.click(hurto_link)
  tab.click("equal")
  tab.press("escape")
  tab.click("Keep editing")
  expect tab.is_checked("equal")
  tab.click("narrower")
  tab.press("escape")
  expect open_dialogs(tab) == 0
}

test "with a list of suggestions open, Escape closes only the list" {
  (form, field) = each(("New meaning", "Country"), ("New link", "This meaning"))
  tab = open_tab("/")
  tab.click(form)
  tab.type(field, "Spa")
  expect tab.is_visible(css("[role=option]"))
  tab.press("escape")
  expect not tab.is_visible(css("[role=option]")) and open_dialogs(tab) == 1
  expect tab.value(field) == "Spa"
  tab.press("escape")
  expect tab.is_visible(question)
}

test "discarding a meaning that she began in the middle of a link leaves the link" {
  tab = open_tab("/")
  tab.click("New link")
  pick(tab, "This meaning", "theft")
  tab.click("Use a meaning that isn’t recorded yet")
  tab.type("Term", "furto")
  tab.press("escape")
  tab.click("Discard")
  expect open_dialogs(tab) == 1 and tab.value("This meaning") == "theft (England and Wales)"
  tab.press("escape")
  expect tab.is_visible(question)
  tab.click("Keep editing")

  // After the questions, a field that she leaves without picking is emptied as usual.
  tab.type("Compared with", "larceny")
  tab.focus("Who says so")
  expect tab.value("Compared with") == ""
}
