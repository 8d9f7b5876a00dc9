import json
import test_tabs { css, open_tab }
import ../link { Filled, Link }
import ../page_helpers { compare, stops }
import ../web { Meaning, Web }

fn companies(first: Filled) -> Web {
  var web = Web()
  named: List<(Filled, Filled)> = [
    (first, "Spain"),
    ("private company limited by shares", "England and Wales"),
    ("company", "England and Wales"),
  ]
  ids = named.map(((term, country)) => web.add_meaning(Meaning { term, country, source: "Act" }))
  _ = web.add_link(Link { from: ids[0], relation: :equal, to: ids[1], source: "A book" })
  _ = web.add_link(Link { from: ids[1], relation: :narrower, to: ids[2], source: "A book" })
  web
}

test "a long term wraps inside the list of hops, whole and with its country" with test_tabs {
  set_time_limit(2m)
  first: Filled = each(
    "sociedad de responsabilidad limitada",
    "sociedad de responsabilidad limitada unipersonal de formación sucesiva",
  )
  tab = open_tab("/")
  tab.resize(each(360, 1280), 740)
  tab.store(:unsent, "web", json.encode(companies(first)))
  compare(tab, "sociedad", "company")
  expect stops(tab) == [
    "{first} (Spain)",
    "private company limited by shares (England and Wales)",
    "company (England and Wales)",
  ]

  list = tab.bounding_box(css(".steps"))
  for box in tab.bounding_boxes(css(".stop .term")) {
    expect list.x <= box.x and box.x + box.width <= list.x + list.width
  }

  expect not tab.overflows_horizontally(css(".steps, .stop, .stop button"))
  expect not tab.overflows_horizontally(css("html"))
}
