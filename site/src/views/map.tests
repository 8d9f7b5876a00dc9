import test_tabs { css, open_tab }
import ../page_helpers { stops, text_of }

with test_tabs

test "the map draws each link of the connected meanings, and marks the trail" {
  tab = open_tab("/")
  count = [
    ".meaning", ".wedge", ".equal", ".overlapping", ".distinct", ".walked .wedge", ".walked .equal",
  ].map(part => tab.count(css(".web {part}")))
  expect count == [11, 7, 3, 1, 1, 2, 1]
  expect text_of(tab, ".web .first .word") == "hurto"
    and text_of(tab, ".web .last .word") == "theft"
}

test "picking a card hops on, goes back or finds a new way" {
  tab = open_tab("/")
  tab.click("Go to robbery (England and Wales)")
  expect stops(tab).size == 5
  tab.press_in("Go to robo (Mexico)", "enter")
  expect stops(tab) == ["hurto (Spain)", "robo (Mexico)"]
  tab.click("Go to robo con fuerza (Spain)")
  expect stops(tab) == ["hurto (Spain)", "robo (Spain)", "robo con fuerza (Spain)"]
}

test "a wedge comes to its point at the narrower meaning" {
  tab = open_tab("/")
  tab.click("Go back to robo (Mexico)")
  position = tab.attribute("Go to hurto (Spain)", "transform") else panic("a card has a position")
  tip = position.replace("translate(", "L ").replace(")", " Z")
  expect tab.attribute(css(".walked .wedge"), "d")?.ends_with(tip) == true
}
