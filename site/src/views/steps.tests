import test_tabs { BrowserTab, css, open_tab }
import ../helpers { in_a_row, web_named }
import ../link { Filled }
import ../page_helpers { breaks, compare, hop_to, open_web, stops, store_web, text_of }
import ../relation { Relation }
import ../web { Web }

with test_tabs

// The trail from A through B to C, where B is narrower than C.
fn open_trail(first_hop: Relation) -> BrowserTab {
  named: List<(Filled, Filled)> = [("A", "Spain"), ("B", "France"), ("C", "Ireland")]
  tab = open_web(web_named(named, in_a_row([first_hop, :narrower])))
  hop_to(tab, "B (France)")
  hop_to(tab, "C (Ireland)")
  tab
}

test "support ends at the hop that joins another change to an overlap" {
  tab = open_trail(:overlapping)
  expect text_of(tab, ".effect strong") == "shifts the meaning | widens the meaning"
  expect tab.texts(css(".so-far")).last() == "so far: narrower or overlapping"
  expect breaks(tab) == [
    "",
    "Support ends here. An overlap doesn’t say which cases are shared, so it loses track when "
      + "joined to another change.",
  ]
}

test "support ends at a hop to a distinct meaning" {
  expect breaks(open_trail(:distinct))
    == ["Support ends here. This hop leaves the meaning altogether.", ""]
}

fn companies(first: Filled) -> Web {
  named: List<(Filled, Filled)> = [
    (first, "Spain"),
    ("private company limited by shares", "England and Wales"),
    ("company", "England and Wales"),
  ]
  web_named(named, [(0, :equal, 1), (1, :narrower, 2)])
}

test "a long term wraps inside the list of hops, whole and with its country" {
  set_time_limit(2m)
  first: Filled = each(
    "sociedad de responsabilidad limitada",
    "sociedad de responsabilidad limitada unipersonal de formación sucesiva",
  )
  tab = open_tab("/")
  tab.resize(each(360, 1280), 740)
  store_web(tab, companies(first))
  compare(tab, "sociedad", "company")
  expect stops(tab) == [
    "{first} (Spain)",
    "private company limited by shares (England and Wales)",
    "company (England and Wales)",
  ]

  list = tab.bounding_box(css(".steps"))
  for box in tab.bounding_boxes(css(".stop .term")) {
    expect list.x <= box.x and box.x + box.width <= list.x + list.width
  }

  expect not tab.overflows_horizontally(css(".steps, .stop, .stop button"))
  expect not tab.overflows_horizontally(css("html"))
}
