import test_tabs { css, open_tab }
import ../helpers { web_named }
import ../link { Filled }
import ../page_helpers { compare, stops, store_web }
import ../web { Web }

fn companies(first: Filled) -> Web {
  named: List<(Filled, Filled)> = [
    (first, "Spain"),
    ("private company limited by shares", "England and Wales"),
    ("company", "England and Wales"),
  ]
  web_named(named, [(0, :equal, 1), (1, :narrower, 2)])
}

test "a long term wraps inside the list of hops, whole and with its country" with test_tabs {
  set_time_limit(2m)
  first: Filled = each(
    "sociedad de responsabilidad limitada",
    "sociedad de responsabilidad limitada unipersonal de formación sucesiva",
  )
  tab = open_tab("/")
  tab.resize(each(360, 1280), 740)
  store_web(tab, companies(first))
  compare(tab, "sociedad", "company")
  expect stops(tab) == [
    "{first} (Spain)",
    "private company limited by shares (England and Wales)",
    "company (England and Wales)",
  ]

  list = tab.bounding_box(css(".steps"))
  for box in tab.bounding_boxes(css(".stop .term")) {
    expect list.x <= box.x and box.x + box.width <= list.x + list.width
  }

  expect not tab.overflows_horizontally(css(".steps, .stop, .stop button"))
  expect not tab.overflows_horizontally(css("html"))
}
