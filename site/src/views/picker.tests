import test_tabs { css, open_tab }
import ../page_helpers { downloaded, edit_link, pick, stops }

with test_tabs

test "Enter in a filled picker keeps the link's meaning, and a second one saves the link" {
  tab = open_tab("/")
  saved = downloaded(tab)
  edit_link(tab, "robo (Mexico) is equal to vol (France)")
  tab.click("Compared with")
  tab.press("enter")
  expect tab.value("Compared with") == "vol (France)"
  tab.press("enter")
  expect tab.count(css("dialog")) == 0 and downloaded(tab) == saved
}

test "Enter in the first term keeps the trail, unless she has typed" {
  tab = open_tab("/")
  tab.click("First term")
  tab.press("enter")
  expect tab.value("First term") == "hurto (Spain)" and stops(tab).size == 4
  pick(tab, "First term", "burglary")
  expect tab.is_visible("The trail starts at burglary (England and Wales)")
}
