import test_tabs { css, open_tab }
import ../page_helpers { hop_to, text_of }

test "a broken trail is offered a route that says more, with its links" with test_tabs {
  tab = open_tab("/")
  hop_to(tab, "robbery (England and Wales)")
  expect text_of(tab, ".other-routes h2") == "Your other links say more: distinct"
  expect tab.texts(css(".statement")) == [
    "hurto (Spain) is distinct from robo (Spain) Sample handbook",
    "robo (Spain) is broader than robo con violencia (Spain) Sample handbook",
    "robo con violencia (Spain) is equal to robbery (England and Wales) Sample dictionary",
  ]

  tab.click("Follow this route")
  expect text_of(tab, ".possible") == "distinct" and tab.count(css(".other-routes")) == 0
}
