import test_tabs { css, open_tab }
import ../page_helpers { compare, hop_to, link, open_screen, pick, save_meaning, stops, text_of }

with test_tabs

test "identical spellings are related once she links them" {
  tab = open_tab("/")
  link(tab, "robo argentina", "narrower", "robo spain")
  expect tab.is_visible("Saved the link.")
  compare(tab, "robo mexico", "robo argentina")
  expect text_of(tab, ".conclusion") == "robo (Mexico) is broader than robo (Argentina)"
  expect text_of(tab, ".effect cite") == "Sample handbook | My reading"
}

test "a link isn't saved without a relation, or from a meaning to itself" {
  tab = open_tab("/")
  tab.click("Link this term")
  pick(tab, "Compared with", "theft")
  tab.type("Who says so", "My reading")
  tab.click("Save")
  expect tab.is_visible("A link needs two meanings, a relation and a source.")
  tab.click("equal")
  tab.click("Save")
  expect tab.is_visible("Choose two different meanings.")
  tab.click("Cancel")
  expect tab.is_disabled("Undo")
}

test "recording a meaning in the middle of a link loses nothing that's been typed" {
  tab = open_tab("/")
  tab.click("Link this term")
  tab.type("Who says so", "My reading")
  tab.click("broader")
  tab.click("Use a meaning that isn’t recorded yet")
  save_meaning(tab, "furto", "Italy")
  expect text_of(tab, ".reading") == "theft (England and Wales) is broader than furto (Italy)."
  tab.click("Save")
  hop_to(tab, "furto (Italy)")
  expect tab.texts(css(".effect")).last() == "narrows the meaning · My reading"
}

test "a link that conflicts with a chain is flagged as it's saved" {
  tab = open_tab("/")
  link(tab, "hurto", "equal", "theft")
  expect tab.is_visible("Saved the link, but it conflicts with others. See Contradictions.")
  expect text_of(tab, ".headline") == "This chain rests on a disputed link"
}

test "correcting or deleting a link settles a contradiction" {
  tab = open_tab("/")
  open_screen(tab, "Contradictions")
  tab.click("Edit: notario (Spain) is equal to notary public (United States)")
  expect tab.is_checked("equal")
  if each(true, false) {
    tab.click("overlapping")
    tab.click("Save")
  } else {
    tab.click("Delete")
  }

  expect tab.is_visible("Your sources agree")
}

test "the verdict follows a change to a link on the trail" {
  tab = open_tab("/")
  compare(tab, "abus", "apropiacion")
  expect text_of(tab, ".headline") == "This chain supports a direct translation"
  tab.click(css(".steps .edit button"))
  tab.click("broader")
  tab.click("Save")
  expect text_of(tab, ".conclusion")
    == "abus de confiance (France) is narrower than apropiación indebida (Spain)"
}

test "a new link doesn't take an undone link's place on the trail" {
  tab = open_tab("/")
  link(tab, "theft", "broader", "robo argentina")
  hop_to(tab, "robo (Argentina)")
  tab.click("Undo")
  link(tab, "theft", "overlapping", "burglary")
  expect stops(tab).last() == "theft (England and Wales)"
}

test "a lookalike is pointed out until she links it" {
  tab = open_tab("/")
  tab.click("Go back to robo (Mexico)")
  expect text_of(tab, ".lookalike .term") == "robo (Argentina)"
  tab.click("Link them: robo (Argentina)")
  tab.click("broader")
  expect text_of(tab, ".reading") == "robo (Mexico) is broader than robo (Argentina)."
  tab.type("Who says so", "My reading")
  tab.click("Save")
  expect tab.count(css(".lookalike")) == 0
}

test "a link isn't saved with the meaning that she has just typed over" {
  tab = open_tab("/")
  tab.click("Link this term")
  pick(tab, "Compared with", "robo argentina")
  tab.click("equal")
  tab.type("Who says so", "My reading")
  pick(tab, "Compared with", "larceny")
  expect tab.is_disabled("Undo")
  expect tab.is_visible("A link needs two meanings, a relation and a source.")
}

test "whatever she types over either end of a link, it's saved only with what she then picks" {
  set_time_limit(2m)
  field = each("This meaning", "Compared with")
  tab = open_tab("/")
  tab.click("Edit: hurto (Spain) is narrower than robo (Mexico)")
  tab.type("Who says so", "My reading")
  tab.type(field, each("", "larceny", "burglary", "burglary (England and Wales)"))
  tab.focus("Who says so")
  tab.press("enter")
  expect tab.is_disabled("Undo") and tab.value(field) == ""

  pick(tab, field, "robo argentina")
  tab.click("Save")
  open_screen(tab, "Links")
  expect tab.has_text(css("tbody tr", showing: "My reading"), "robo (Argentina)")
}

test "a link isn't saved to a meaning that another tab has put in place of the one she chose" {
  set_time_limit(2m)
  (tab, other) = (open_tab("/"), open_tab("/"))
  if each(true, false) {
    tab.click("Link this term")
    pick(tab, "Compared with", "vol")
    tab.click("equal")
  } else {
    tab.click("Edit: vol (France) is narrower than theft (England and Wales)")
  }

  tab.type("Who says so", "My reading")
  other.click("Edit")
  save_meaning(other, "fianza", "Spain")
  tab.click("Save")
  expect tab.is_disabled("Undo")
  expect tab.has_text(css("dialog .alert"), "Choose it again.")

  pick(tab, "This meaning", "fianza")
  pick(tab, "Compared with", "vol")
  tab.click("Save")
  expect tab.is_enabled("Undo")
}
