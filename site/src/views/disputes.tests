import json
import test_tabs { css, open_tab }
import ../helpers { web_of }
import ../link { Link }
import ../page_helpers {
  compare, edit_link, give_reason, open_contradictions, open_screen, set_aside, text_of,
}
import ../web { Meaning, Web }

with test_tabs

test "the sample's contradiction is shown with the links and sources on each side" {
  tab = open_tab("/")
  open_contradictions(tab)
  expect text_of(tab, "[role=tab] .tag") == "1" and tab.count(css(".doubts")) == 0
  expect text_of(tab, ".dispute h3") == "One link says: equal | These together say: overlapping"
  expect tab.texts(css(".statement")) == [
    "notario (Spain) is equal to notary public (United States) Sample agency glossary",
    "notario (Spain) is equal to notaire (France) Sample handbook",
    "notaire (France) overlaps notary public (United States) Sample dictionary",
  ]
}

test "an equal link that's disputed doesn't support a translation" {
  tab = open_tab("/")
  expect tab.count(css(".dispute")) == 0
  compare(tab, "notario", "notary")
  expect text_of(tab, ".headline") == "This chain rests on a disputed link"
  expect text_of(tab, ".effect") == "keeps the meaning · Sample agency glossary disputed"
  expect text_of(tab, ".choice .tag") == "Trail would be: disputed"
  expect tab.count(css(".dispute")) == 1 and tab.count(css(".line.disputed")) == 3
}

test "the screen opens with the links that are in several contradictions, and their counts" {
  web = web_of(4, [
    (2, :equal, 3), (2, :distinct, 3), (2, :distinct, 3), (0, :equal, 1), (0, :distinct, 1),
    (0, :distinct, 1), (1, :distinct, 0),
  ])
  tab = open_tab("/")
  tab.store(:unsent, "web", json.encode(web))
  open_contradictions(tab)
  expect tab.count(css(".dispute")) == 5
  expect text_of(tab, ".doubts:first-child :is(.term, cite, .tag)")
    == "t0 (Quebec) | t1 (Quebec) | Book 3 | in 3 contradictions | "
      + "t2 (Quebec) | t3 (Quebec) | Book 0 | in 2 contradictions"
  expect tab.count(css(".doubts button", text: "Set aside")) == 2 and tab.is_disabled("Undo")
}

test "the screen doesn't say that her sources agree while any link is aside" {
  overruled = "notaire (France) overlaps notary public (United States)"
  tab = open_tab("/")
  set_aside(tab, overruled, "Out of date on “notario” (Spain).")
  open_contradictions(tab)
  expect text_of(tab, ".empty h2") == "The links in force agree"

  edit_link(tab, overruled)
  tab.click("Delete")
  open_contradictions(tab)
  expect text_of(tab, ".empty h2") == "Your sources agree"

  set_aside(tab, "robo (Mexico) is equal to vol (France)", "It contradicts nothing")
  open_contradictions(tab)
  expect text_of(tab, ".empty h2") == "The links in force agree"
}

fn one_term_in_27_countries() -> Web {
  var web = Web()
  ids = List.filled_by(27, i => web.add_meaning(Meaning {
    term: "aval",
    country: "Land {(i + 1).zero_pad(2)}",
    source: "Code",
  }))

  for at, from in ids {
    for to in ids[at + 1..] {
      _ = web.add_link(Link { from, relation: :equal, to, source: "Atlas" })
    }
  }

  _ = web.add_link(Link { from: ids[0], relation: :narrower, to: ids[1], source: "Leaflet" })
  web
}

test "one wrong link among 351 comes first, and is all that a note lists once it's aside" {
  set_time_limit(2m)
  tab = open_tab("/")
  tab.store(:unsent, "web", json.encode(one_term_in_27_countries()))
  open_contradictions(tab)
  first = ".doubts li:first-child"
  expect tab.count(css(".doubts li")) <= 5
  expect text_of(tab, "{first} :is(cite, .tag)")
    == "Leaflet | in {tab.count(css(".dispute"))} contradictions"
  tab.click(css("{first} button", text: "Set aside"))
  give_reason(tab, "A misprint")
  expect tab.count(css(".dispute, .doubts")) == 0

  open_screen(tab, "Trail")
  for (from, to) in [("01", "02"), ("02", "01"), ("01", "27"), ("13", "02"), ("26", "27")] {
    compare(tab, from, to)
    expect tab.has_text(css(".opening"), "(Land {from}) and “aval” (Land {to}) are equivalent")
    expect text_of(tab, ".not-followed li")
      == "“aval” (Land 01) is narrower than “aval” (Land 02) [Leaflet]. Reason: A misprint."
  }
}
