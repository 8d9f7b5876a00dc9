import test_tabs { css, open_tab }

with test_tabs

test "every screen fits a phone, where the verdict comes before the next hops" {
  tab = open_tab("/")
  tab.resize(360, 740)
  expect tab.bounding_box(css(".verdict")).y < tab.bounding_box(css(".onward")).y
  for position in 1..=4 {
    tab.click(css("[role=tab]:nth-child({position})"))
    expect not tab.overflows_horizontally(css("html"))
  }
}
