import test_tabs { css, open_tab }
import ../page_helpers { open_screen, text_of }

test "meanings can be searched, deleted and set out from" with test_tabs {
  tab = open_tab("/")
  open_screen(tab, "Meanings")
  expect tab.count(css("tbody .term")) == 15
  tab.type(css("input[type=search]"), "france")
  expect text_of(tab, "tbody .term") == "abus de confiance | notaire | vol"
  expect text_of(tab, "tbody td:nth-child(5)") == "1 | 2 | 2"

  tab.click("Edit notaire (France)")
  tab.click("Delete")
  tab.click("Delete them")
  expect text_of(tab, "tbody .term") == "abus de confiance | vol"
  tab.click("Start a trail at vol (France)")
  expect tab.is_visible("The trail starts at vol (France)")
}
