import test_tabs { css, open_tab }
import ./page_helpers { hop_to, stops, text_of }

with test_tabs

test "the page opens on a trail that supports a translation, and lists its links" {
  tab = open_tab("/")
  expect stops(tab)
    == ["hurto (Spain)", "robo (Mexico)", "vol (France)", "theft (England and Wales)"]
  expect text_of(tab, ".conclusion") == "hurto (Spain) is narrower than theft (England and Wales)"
  expect text_of(tab, ".headline") == "This chain supports a translation with a note"
  expect text_of(tab, ".possible") == "narrower"
  expect tab.attribute(css(".possible .first"), "r") == "9"
  expect tab.attribute(css(".possible .last"), "r") == "18"
  expect text_of(tab, ".advice")
    == "Translate with a note: theft (England and Wales) takes in cases that hurto (Spain) does not."
  expect tab.texts(css(".effect")) == [
    "widens the meaning · Sample handbook",
    "keeps the meaning · Sample dictionary",
    "widens the meaning · Sample handbook",
  ]
  expect tab.count(css(".break")) == 0
}

test "narrowing after widening is warned of beforehand, and breaks the chain at that hop" {
  tab = open_tab("/")
  expect tab.texts(css(".choice .tag"))
    == ["Trail would be: unsupported", "Trail would be: unsupported"]
  hop_to(tab, "robbery (England and Wales)")
  hop_to(tab, "robo con violencia (Spain)")
  expect text_of(tab, ".headline") == "This chain no longer supports a translation"
  expect tab.count(css(".possible")) == 5 and tab.count(css(".break")) == 1
  expect tab.has_text(css(".steps > li:nth-child(5) .break"), "Widening and then narrowing")
}

test "going back to a stop shortens the trail, which outlasts a reload" {
  tab = open_tab("/")
  tab.click("Go back to robo (Mexico)")
  tab.reload()
  expect stops(tab) == ["hurto (Spain)", "robo (Mexico)"]
  expect text_of(tab, ".choice .term") == "vol (France) | robo (Spain)"

  tab.click("Go back to hurto (Spain)")
  expect tab.is_visible("The trail starts at hurto (Spain)")
  hop_to(tab, "robo (Spain)")
  hop_to(tab, "robo con fuerza (Spain)")
  expect text_of(tab, ".headline") == "This chain rules out a translation"
  hop_to(tab, "burglary (England and Wales)")
  expect text_of(tab, ".possible") == "narrower | overlapping | distinct"
}
