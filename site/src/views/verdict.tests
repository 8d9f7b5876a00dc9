import test_tabs { css, open_tab }
import ../page_helpers { compare }

test "the five labels are level, whichever of them are still possible" with test_tabs {
  set_time_limit(2m)
  tab = open_tab("/")
  tab.resize(each(320, 360, 1280), 740)
  for (first, last) in [("hurto", "theft"), ("burglary", "theft")] {
    compare(tab, first, last)
    labels = tab.bounding_boxes(css(".possibilities .label"))
    expect labels.size == 5
    expect labels.all(label => label.y == labels[0].y and label.height == labels[0].height)
    expect not tab.overflows_horizontally(css(".possibilities, .possibilities li"))
  }
}
