import test_tabs { css, open_tab }
import ../helpers { all_equal, knot, knots, web_of, web_sourced, with_aside }
import ../page_helpers {
  breaks, compare, edit_link, give_reason, hop_to, link, open_screen, open_web, pick, set_aside,
  stops, store_web, text_of,
}
import ../web { Web }

with test_tabs

test "the sample's contradiction is shown with the links and sources on each side" {
  tab = open_tab("/")
  open_screen(tab, "Contradictions")
  expect text_of(tab, "[role=tab] .tag") == "1" and tab.count(css(".doubts")) == 0
  expect text_of(tab, ".dispute h3") == "One link says: equal | These together say: overlapping"
  expect tab.texts(css(".statement")) == [
    "notario (Spain) is equal to notary public (United States) Sample agency glossary",
    "notario (Spain) is equal to notaire (France) Sample handbook",
    "notaire (France) overlaps notary public (United States) Sample dictionary",
  ]
}

test "an equal link that's disputed doesn't support a translation" {
  tab = open_tab("/")
  expect tab.count(css(".dispute")) == 0
  compare(tab, "notario", "notary")
  expect text_of(tab, ".headline") == "This chain rests on a disputed link"
  expect text_of(tab, ".effect") == "keeps the meaning · Sample agency glossary disputed"
  expect text_of(tab, ".choice .tag") == "Trail would be: disputed"
  expect tab.count(css(".dispute")) == 1 and tab.count(css(".line.disputed")) == 3
}

test "the screen opens with the links that are in several contradictions, and their counts" {
  web = web_of(4, [
    (2, :equal, 3), (2, :distinct, 3), (2, :distinct, 3), (0, :equal, 1), (0, :distinct, 1),
    (0, :distinct, 1), (1, :distinct, 0),
  ])
  tab = open_web(web)
  open_screen(tab, "Contradictions")
  expect tab.count(css(".dispute")) == 5
  expect text_of(tab, ".doubts:first-child :is(.term, cite, .tag)")
    == "t0 (Quebec) | t1 (Quebec) | Book 3 | in 3 contradictions | "
      + "t2 (Quebec) | t3 (Quebec) | Book 0 | in 2 contradictions"
  expect tab.count(css(".doubts button", text: "Set aside")) == 2 and tab.is_disabled("Undo")
}

test "the screen doesn't say that her sources agree while any link is aside" {
  overruled = "notaire (France) overlaps notary public (United States)"
  tab = open_tab("/")
  set_aside(tab, overruled, "Out of date on “notario” (Spain).")
  open_screen(tab, "Contradictions")
  expect text_of(tab, ".empty h2") == "The links in force agree"

  edit_link(tab, overruled)
  tab.click("Delete")
  open_screen(tab, "Contradictions")
  expect text_of(tab, ".empty h2") == "Your sources agree"

  set_aside(tab, "robo (Mexico) is equal to vol (France)", "It contradicts nothing")
  open_screen(tab, "Contradictions")
  expect text_of(tab, ".empty h2") == "The links in force agree"
}

fn one_term_in_27_countries() -> Web {
  agreed = all_equal(27)
  web_sourced(
    List.filled_by(27, i => ("aval", "Land {(i + 1).zero_pad(2)}")),
    agreed + [(0, :narrower, 1)],
    at => if at < agreed.size { "Atlas" } else { "Leaflet" },
  )
}

test "one wrong link among 351 comes first, and is all that a note lists once it's aside" {
  set_time_limit(2m)
  tab = open_web(one_term_in_27_countries())
  open_screen(tab, "Contradictions")
  first = ".doubts li:first-child"
  expect tab.count(css(".doubts li")) <= 5
  expect text_of(tab, "{first} :is(cite, .tag)")
    == "Leaflet | in {tab.count(css(".dispute"))} contradictions"
  tab.click(css("{first} button", text: "Set aside"))
  give_reason(tab, "A misprint")
  expect tab.count(css(".dispute, .doubts")) == 0

  open_screen(tab, "Trail")
  for (from, to) in [("01", "02"), ("02", "01"), ("01", "27"), ("13", "02"), ("26", "27")] {
    compare(tab, from, to)
    expect tab.has_text(css(".opening"), "(Land {from}) and “aval” (Land {to}) are equivalent")
    expect text_of(tab, ".not-followed li")
      == "“aval” (Land 01) is narrower than “aval” (Land 02) [Leaflet]. Reason: A misprint."
  }
}

test "one wrong link beside 20 equal meanings gives two contradictions, and none once it's aside" {
  set_time_limit(2m)
  tab = open_web(web_of(26, all_equal(20) + knot(0, 1, 20)[..8]))
  link(tab, "t22", "narrower", "t23", source: "Leaflet")
  tab.reload()
  open_screen(tab, "Contradictions")
  expect tab.texts(css(".dispute cite")) == [
    "Leaflet", "Book 197", "Book 196", "Book 195", "Book 192", "Book 193", "Leaflet", "Book 194",
  ]

  tab.click(css(".doubts li:first-child button", text: "Set aside"))
  give_reason(tab, "A misprint")
  open_screen(tab, "Trail")
  compare(tab, "t12", "t13")
  expect tab.has_text(css(".opening"), "are equivalent") and tab.count(css(".basis li")) == 1
  expect tab.count(css(".not-followed, .overruled, .unchecked")) == 0
}

test "when the search stops, the page says so, and vouches only through the links that it checked" {
  set_time_limit(5m)
  tab = open_web(web_of(82, knots(10) + [(80, :equal, 81)]))
  expect tab.has_text(css(".unchecked"), "The search for contradictions stopped at its limit")
  compare(tab, "t10", "t11")
  expect text_of(tab, ".headline") == "This chain rests on a link that hasn’t been checked"
  expect text_of(tab, ".effect .tag") == "unchecked"
  expect text_of(tab, ".break")
    == "Support ends here. This hop hasn’t been checked against your other sources."
  expect tab.texts(css(".choice .tag"))
    .all(tag => tag.ends_with("unchecked") or tag.ends_with("disputed"))
  expect text_of(tab, ".opening")
    == "Translator’s note: The sources that connect “t10” (Quebec) with “t11” (Quebec) could not "
      + "all be checked against the others, so no correspondence is asserted."
  tab.click("Español")
  tab.click("Short")
  expect tab.has_text(css(".short"), "han podido cotejarse con las demás, por lo que no se afirma")

  compare(tab, "t80", "t81")
  expect text_of(tab, ".headline") == "This chain supports a direct translation"
  open_screen(tab, "Links")
  expect tab.is_visible(css("td .tag[data-tone=warning]", text: "unchecked"))

  link(tab, "t10", "equal", "t11")
  expect text_of(tab, ".toast")
    == "Saved the link, but it couldn’t be checked against the others. ×"
}

test "the search stops at the same link each time, and a dispute outranks an unchecked hop" {
  set_time_limit(5m)
  tab = open_web(web_of(80, knots(10)))
  expect text_of(tab, "[role=tab] .tag") == "20"
  expect text_of(tab, ".unchecked")
    .starts_with("The search for contradictions stopped at its limit, with 190 links unchecked.")

  pick(tab, "First term", "t1 quebec")
  hop_to(tab, "t0 (Quebec)")
  hop_to(tab, "t21 (Quebec)")
  expect stops(tab) == ["t1 (Quebec)", "t0 (Quebec)", "t21 (Quebec)"]
  expect tab.texts(css(".effect .tag")) == ["unchecked", "disputed"]
  expect text_of(tab, ".headline") == "This chain rests on a disputed link"
  expect text_of(tab, ".opening")
    == "Translator’s note: The sources that connect “t1” (Quebec) with “t21” (Quebec) conflict, "
      + "so no correspondence is asserted."
  expect breaks(tab)
    == ["Support ends here. This hop hasn’t been checked against your other sources.", ""]
}

test "when the search for links not followed stops, the note lists all that are aside" {
  set_time_limit(5m)
  tab = open_tab("/")
  wrong = List.filled_by(15, i => 9 * Int(i) + 8)
  store_web(tab, with_aside(web_of(120, knots(15)), wrong))
  compare(tab, "t28", "t29")
  expect tab.has_text(css(".opening"), "are equivalent")
  expect tab.has_text(css(".overruled"), "stopped at its limit")
  expect tab.count(css(".not-followed li")) == 15
  heading = "Sources not followed (all that were set aside, since the search for those that "
    + "conflict was not completed):"
  expect tab.has_text(css(".not-followed"), heading)
  for length in ["Full", "Short"] {
    tab.click(length)
    tab.click("Copy note")
    expect tab.copied()?.contains(heading) == true
  }

  tab.click("Español")
  spanish = "Fuentes no seguidas (todas las descartadas, pues no se completó la búsqueda de las "
    + "discordantes):"
  for length in ["Full", "Short"] {
    tab.click(length)
    tab.click("Copy note")
    (before, some(listed)) = (tab.copied() else "").cut_text(spanish) else panic("there's no list")
    expect before.contains("«t28» (Quebec) y «t29» (Quebec) son equivalentes")
    expect wrong.all(at => listed.contains("[Book {at}]. Motivo: Reason {at}."))
  }
}
