import test_tabs { css, open_tab }
import ../page_helpers { text_of }

test "links are listed as they were recorded, and the disputed ones are marked" with test_tabs {
  tab = open_tab("/")
  tab.click(css("[role=tab]", text: "Links"))
  expect tab.count(css("tbody button")) == 15 and tab.count(css("tbody .tag")) == 3
  tab.click("Edit: notario (Spain) is equal to notary public (United States)")
  tab.click("Delete")
  expect tab.count(css("tbody button")) == 14 and tab.count(css("tbody .tag")) == 0

  tab.type(css("input[type=search]"), "lawfully")
  expect text_of(tab, "tbody td:nth-child(-n+4)")
    == "theft (England and Wales) | is broader than | vol (France) | Sample handbook"
}
