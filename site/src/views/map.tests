import test_tabs { BoundingBox, css, open_tab }
import ../helpers { web_named }
import ../link { Filled }
import ../page_helpers { open_web, stops, store_web, text_of }
import ../web { Web }

with test_tabs

test "the map draws each link of the connected meanings, and marks the trail" {
  tab = open_tab("/")
  count = [
    ".meaning", ".wedge", ".equal", ".overlapping", ".distinct", ".walked .wedge", ".walked .equal",
  ].map(part => tab.count(css(".web {part}")))
  expect count == [11, 7, 3, 1, 1, 2, 1]
  expect text_of(tab, ".web .first .word") == "hurto"
    and text_of(tab, ".web .last .word") == "theft"
}

test "picking a card hops on, goes back or finds a new way" {
  tab = open_tab("/")
  tab.click("Go to robbery (England and Wales)")
  expect stops(tab).size == 5
  tab.press_in("Go to robo (Mexico)", "enter")
  expect stops(tab) == ["hurto (Spain)", "robo (Mexico)"]
  tab.click("Go to robo con fuerza (Spain)")
  expect stops(tab) == ["hurto (Spain)", "robo (Spain)", "robo con fuerza (Spain)"]
}

test "a wedge comes to its point at the narrower meaning" {
  tab = open_tab("/")
  tab.click("Go back to robo (Mexico)")
  position = tab.attribute("Go to hurto (Spain)", "transform") else panic("a card has a position")
  tip = position.replace("translate(", "L ").replace(")", " Z")
  expect tab.attribute(css(".walked .wedge"), "d")?.ends_with(tip) == true
}

const long_names: List<(Filled, Filled)> = [
  ("sociedad de responsabilidad limitada", "Spain"),
  ("sociedad de responsabilidad ilimitada", "Spain"),
  ("Rechtsschutzversicherungsgesellschaften", "Germany"),
  ("SOCIEDAD COMANDITARIA POR ACCIONES (SCA)", "UNITED MEXICAN STATES, CDMX"),
  ("WWWWWWWWWWWWWWWWWWWWWWWWWWWWWWWWWWWWWWWW", "WWWWWWWWWWWWWWWWWWWWWWWWWW"),
  ("общество с ограниченной ответственностью", "Russia"),
  ("mmmmmmmmmmmmmmm", "Peru"),
]

fn is_inside(inner: BoundingBox, outer: BoundingBox) -> Bool {
  outer.x <= inner.x
    and outer.y <= inner.y
    and inner.x + inner.width <= outer.x + outer.width
    and inner.y + inner.height <= outer.y + outer.height
}

test "a card shows a long term whole, inside it and above its country" {
  web = web_named(long_names, List.filled_by(long_names.size - 1, i => (0, :distinct, i + 1)))
  tab = open_tab("/")
  tab.resize(each(1280, 360), 740)
  store_web(tab, web)
  expect tab.texts(css(".word")) == long_names.map(name => "{name.0}")
  (words, countries) = (tab.bounding_boxes(css(".word")), tab.bounding_boxes(css(".country")))
  for i, card in tab.bounding_boxes(css(".meaning rect")) {
    expect is_inside(words[i], card) and is_inside(countries[i], card)
    expect words[i].y + words[i].height < countries[i].y + countries[i].height / 4.0
  }
}

// Senses of charge in one country, each of which is linked to carga.
fn senses_in(country: Filled, count: Int) -> Web {
  named: List<(Filled, Filled)> = [("carga", "España")]
  web_named(
    named + List.filled(count, ("charge", country)),
    List.filled_by(count, i => (i + 1, :overlapping, 0)),
  )
}

test "a card cuts its country to show its sense's number" {
  (country, shown): (Filled, Text) = each(
    ("Inglaterra y Gales", "Inglaterra y Gal…"),
    ("United Kingdom of Great Britain and Northern Ireland", "United Kingdom o…"),
    ("England and Wales", "England and Wales"),
  )
  tab = open_web(senses_in(country, 2))
  expect tab.texts(css(".country")) == ["España", "{shown}, sense 1", "{shown}, sense 2"]
}

test "whatever the country, each card shows its own sense's number, inside it" {
  set_time_limit(2m)
  country = each("W", "法", "e\u{301}").repeat(each(8, 17, 60))
  tab = open_web(senses_in(country, 12))
  (places, boxes) = (tab.texts(css(".country")), tab.bounding_boxes(css(".country")))
  cards = tab.bounding_boxes(css(".meaning rect"))
  for sense in 1..=12 {
    expect places[sense].ends_with(", sense {sense}") and is_inside(boxes[sense], cards[sense])
  }
}
