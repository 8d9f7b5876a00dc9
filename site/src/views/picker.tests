import test_tabs { BrowserTab, css, open_tab }
import ../page_helpers { downloaded, edit_link, pick, stops, text_of }

with test_tabs

test "Enter in a filled picker keeps the link's meaning, and a second one saves the link" {
  tab = open_tab("/")
  saved = downloaded(tab)
  edit_link(tab, "robo (Mexico) is equal to vol (France)")
  tab.click("Compared with")
  tab.press("enter")
  expect tab.value("Compared with") == "vol (France)"
  tab.press("enter")
  expect tab.count(css("dialog")) == 0 and downloaded(tab) == saved
}

test "Enter in the first term keeps the trail, unless she has typed" {
  tab = open_tab("/")
  tab.click("First term")
  tab.press("enter")
  expect tab.value("First term") == "hurto (Spain)" and stops(tab).size == 4
  pick(tab, "First term", "burglary")
  expect tab.is_visible("The trail starts at burglary (England and Wales)")
}

// None of these types, or picks another meaning.
type Idling = click | focus | enter | leave | look_and_escape

fn idle(tab: BrowserTab, field: Str, step: Idling) {
  match step {
    :click => tab.click(field)
    :focus => tab.focus(field)
    :enter => tab.press_in(field, "enter")
    :leave => tab.press_in(field, "tab")
    :look_and_escape => {
      tab.press_in(field, "down")
      tab.press("down")
      tab.press("escape")
    }
  }
}

test "no picker changes its meaning or the trail until she types or picks another" {
  set_time_limit(5m)
  tab = open_tab("/")
  tab.click("Go to robbery (England and Wales)")  // This isn't the trail that a search would find.
  trail = stops(tab)
  field = each("First term", "Last term", "This meaning")
  if field == "This meaning" { tab.click("Link this term") }
  chosen = tab.value(field)
  for first in Idling.all {
    for second in Idling.all {
      for step in [first, second, :enter] { idle(tab, field, step) }
      expect tab.value(field) == chosen and stops(tab) == trail
    }
  }
}

test "she can still pick another meaning with the arrows, or any with the pointer" {
  tab = open_tab("/")
  tab.click("First term")
  tab.click(css("[role=option]", text: "hurto (Spain)"))
  expect tab.is_visible("The trail starts at hurto (Spain)")
  tab.click("First term")
  tab.press("down")
  moved_to = tab.attribute("First term", "aria-activedescendant") else panic("none is active")
  name = text_of(tab, "[id='{moved_to}']")
  tab.press("enter")
  expect name != "hurto (Spain)" and tab.is_visible("The trail starts at {name}")
}

test "a search that's abandoned leaves the chosen term showing" {
  tab = open_tab("/")
  tab.type("First term", "not a term")
  tab.focus("Last term")
  expect tab.value("First term") == "hurto (Spain)"
}

test "typing in a picker replaces the term that it showed" {
  tab = open_tab("/")
  tab.click("First term")
  for key in ["v", "o", "l", "enter"] { tab.press(key) }
  expect tab.is_visible("The trail starts at vol (France)")
}
