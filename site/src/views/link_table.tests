import test_tabs { css, open_tab }
import ../helpers { with_aside }
import ../page_helpers { open_screen, open_web, store_web, text_of }
import ../sample { sample_web }

with test_tabs

test "links are listed as they were recorded, and the disputed ones are marked" {
  tab = open_tab("/")
  open_screen(tab, "Links")
  expect tab.count(css("tbody button")) == 15 and tab.count(css("tbody .tag")) == 3
  expect text_of(tab, "tbody .tag[data-tone=danger]") == "disputed | disputed | disputed"
  tab.click("Edit: notario (Spain) is equal to notary public (United States)")
  tab.click("Delete")
  expect tab.count(css("tbody button")) == 14 and tab.count(css("tbody .tag")) == 0

  tab.type(css("input[type=search]"), "lawfully")
  expect text_of(tab, "tbody td:nth-child(-n+4)")
    == "theft (England and Wales) | is broader than | vol (France) | Sample handbook"
}

test "two tabs that change and delete links at the same time touch only those links" {
  (tab, other) = (open_tab("/"), open_tab("/"))
  open_screen(tab, "Links")
  open_screen(other, "Links")
  before = tab.texts(css("tbody tr"))
  tab.click("Edit: notario (Spain) is equal to notary public (United States)")
  other.click("Edit: robo con fuerza (Spain) overlaps burglary (England and Wales)")
  other.click("Delete")
  tab.type("Who says so", "My reading")
  tab.click("Save")

  kept = before.filter(row => not row.contains("burglary"))
  expected = kept.map(row => row.replace("Sample agency glossary", "My reading"))
  expect expected.size == 14 and expected != kept
  expect tab.texts(css("tbody tr")) == expected and other.texts(css("tbody tr")) == expected
}

test "saving a link that another tab has deleted doesn't revive it" {
  (tab, other) = (open_tab("/"), open_tab("/"))
  open_screen(tab, "Links")
  open_screen(other, "Links")
  tab.click("Edit: notario (Spain) is equal to notary public (United States)")
  other.click("Edit: notario (Spain) is equal to notary public (United States)")
  other.click("Delete")
  tab.click("Save")
  expect tab.is_visible("That link has been deleted in another tab.")
  expect other.count(css("tbody button")) == 14
}

test "a link's form that was left open doesn't undo or delete another tab's correction" {
  (tab, other) = (open_tab("/"), open_tab("/"))
  open_screen(tab, "Links")
  open_screen(other, "Links")
  tab.click("Edit: notario (Spain) is equal to notary public (United States)")
  other.click("Edit: notario (Spain) is equal to notary public (United States)")
  other.click("overlapping")
  other.click("Save")

  tab.click(each("Save", "Delete"))
  expect other.is_visible("Edit: notario (Spain) overlaps notary public (United States)")
  expect tab.has_text(css("dialog .alert"), "has been changed in another tab")
}

test "links that are aside are marked, with their reasons, and can be shown alone" {
  tab = open_tab("/")
  open_screen(tab, "Links")
  store_web(tab, with_aside(sample_web(), [2, 14]))
  expect tab.count(css("tbody button")) == 15
  expect text_of(tab, "tbody .tag") == "set aside | set aside"

  tab.click(css("button[popovertarget]", showing: "Status"))
  tab.click(css("label", showing: "set aside"))
  expect text_of(tab, "tbody td:is(:nth-child(1), :nth-child(6))")
    == "notario (Spain) | set aside Reason 14 | theft (England and Wales) | set aside Reason 2"
}

test "a meaning's links are counted with those that are aside" {
  tab = open_web(with_aside(sample_web(), [2]))
  open_screen(tab, "Meanings")
  tab.type(css("input[type=search]"), "dishonestly")
  expect text_of(tab, "tbody td:nth-child(5)") == "3"
}
